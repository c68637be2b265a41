// The command: it reads the options and the recording, and prints what the other modules find.
import cli
import io
import system
import ./analysis
import ./bits { Bits }
import ./frames { Width }
import ./recording { Format, NotABit }
import ./report
import ./search { Plan, SampleCount }

// Finds the block length, parity rules and interleaving in a recording of bits.
data Options {
  file: cli.FileOrDash,       // the recording, or - for standard input
  format: Format = :text,     // text is 0s and 1s, and packed is 8 bits a byte, highest first
  mended: cli.File?,          // save a mended copy of the recording as this new file
  follow: Bool,               // lock onto the sync word, through static, slips and inversions
  min_width: Width = 1,       // the narrowest frame to try, in bits
  max_width: Width = 512,     // the widest frame to try, in bits
  samples: SampleCount = 32,  // samples for each width: more take longer, but bear more noise
} where min_width <= max_width, "--min-width is above --max-width"

Options is cli.Cli {
  file as "FILE", format as "-f --format", mended as "-o --mended NEW_FILE"
}

type Failure = bad_input(Text) | write_failed(Text)

// Returns whether a code was found.
fn run(options: Options) -> Bool {
  // The only way that it writes a file is one that can't replace another, such as the recording.
  claim never uses files except [io.reader_or_stdin, io.Reader.read_all, io.save_new]

  // The mended copy is the file that was read, but for the bits that its analysis blames.
  claim before io.save_new(_, saved) {
    any io.Reader.read_all(_) returned input {
      if options.follow {
        any analysis.follow(bits, _) returned found {
          is_mended_copy(saved, input, options.format, bits, found.repairs.flips)
        }
      } else {
        any analysis.analyze(bits, _) returned found {
          is_mended_copy(saved, input, options.format, bits, found.repairs.flips)
        }
      }
    }
  }

  var bytes = io.reader_or_stdin(options.file.path()).read_all() catch e {
    fail Failure.bad_input("{e}")
  }

  bits = recording.decode(bytes, options.format) catch NotABit(e) {
    fail Failure.bad_input(
      "the byte at offset {e.offset} isn't 0, 1 or white space. For raw bytes, use --format packed"
    )
  }

  plan = Plan {
    min_width: options.min_width,
    max_width: options.max_width,
    samples: options.samples,
  }

  found = if options.follow { analysis.follow(bits, plan) } else { analysis.analyze(bits, plan) }
  has_code = found.verdict.has_code()

  // Saving comes first, since a reader that closes the pipe ends the program.
  if has_code and options.mended is some(file) {
    // allow(slow-guard): one pass over the positions, so that none is flipped twice
    recording.flip_bits(edit bytes, options.format, found.repairs.flips)
    io.save_new(file.path(), bytes) catch e { fail Failure.write_failed("nothing was saved: {e}") }
  }

  print(report.describe(found))
  has_code
}

spec fn is_mended_copy(saved: [u8], input: [u8], format: Format, bits: Bits, flips: [Int]) -> Bool {
  recording.holds(input, format, bits) and recording.differ_at(input, saved, format, flips)
}

fn print(text: Str) {
  io.with_stdout(add => add(text)) catch e {
    fail Failure.write_failed("the report is incomplete: {e.text()}")
  }
}

fn report_error(exit_code: u8, message: Str) -> u8 {
  io.report(exit_code, "beacon: {system.unquoted_line(message)}")
}

fn main() -> u8 {
  options = cli.read<Options>("beacon") catch e { return cli.report(e) }
  has_code = run(options) catch failure {
    return match failure {
      :bad_input(message) => report_error(2, message)
      :write_failed(message) => report_error(3, message)
    }
  }

  if has_code { 0 } else { 1 }
}
