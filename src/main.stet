// The command: it reads the options and the recording, and prints what the other modules find.
import cli
import io
import system
import ./analysis
import ./bits { Bits }
import ./frames { Width }
import ./recording { Format, NotABit }
import ./report
import ./search { Plan, SampleCount }
import ./source { IsRecording, Source }

// Finds the block length, parity rules and interleaving in a recording of bits.
data Options {
  file: cli.FileOrDash,       // the recording, or - for standard input
  format: Format = :text,     // text is 0s and 1s, and packed is 8 bits a byte, highest first
  mended: cli.File?,          // save a mended copy of the recording as this new file
  replace: Bool,              // let --mended replace a file that exists, but never the recording
  follow: Bool,               // lock onto the sync word, through static, slips and inversions
  min_width: Width = 1,       // the narrowest frame to try, in bits
  max_width: Width = 512,     // the widest frame to try, in bits
  samples: SampleCount = 32,  // samples for each width: more take longer, but bear more noise
}
  where min_width <= max_width, "--min-width is above --max-width",
    not replace or mended is not none, "--replace needs --mended"

Options is cli.Cli {
  file as "FILE", format as "-f --format", mended as "-o --mended NEW_FILE"
}

type Failure = bad_input(Text) | write_failed(Text)

// Returns whether a code was found.
fn run(options: Options) -> Bool {
  // Both ways that it writes a file are all or nothing. Only `--replace` can replace one.
  claim never uses files except [files.read, io.save_new, Source.replace_file]
  claim if not options.replace { Source.replace_file never called }

  // Either way, what's saved is the mended copy.
  claim before io.save_new(_, saved) { is_right_to_save(saved, options) }
  claim before Source.replace_file(_, _, saved, _) { is_right_to_save(saved, options) }
  claim before Source.replace_file(_, replaced, _, _) {
    Source.check_replaceable(path: replaced) returned _
  }

  origin = source.open(options.file.path()) catch e { fail Failure.bad_input("{e}") }
  bytes = origin.reader().read_all() catch e { fail Failure.bad_input("{e}") }

  bits = recording.decode(bytes, options.format) catch NotABit(e) {
    fail Failure.bad_input(
      "the byte at offset {e.offset} isn't 0, 1 or white space. For raw bytes, use --format packed"
    )
  }

  plan = Plan {
    min_width: options.min_width,
    max_width: options.max_width,
    samples: options.samples,
  }

  found = if options.follow { analysis.follow(bits, plan) } else { analysis.analyze(bits, plan) }
  has_code = found.verdict.has_code()

  // Saving comes first, since a reader that closes the pipe ends the program.
  if has_code and options.mended is some(file) {
    save_mended(file.path(), bytes, found.repairs.flips, origin, options) catch e {
      fail Failure.write_failed(match e {
        io.Error(error) => "nothing was saved: {error}"
        IsRecording(refusal) => "nothing was saved: {refusal.reason}"
      })
    }
  }

  print(report.describe(found))
  has_code
}

// How a mended copy is saved. Replacing needs the recording as it was heard, to recognize it by.
type Way = new_file | replace(heard: List<u8>) | saved_already

// Fails if the file mustn't be replaced.
fn way_to_replace(path: Path, heard: [u8], flips: [Int], origin: Source) -> Way {
  if flips.is_empty() and origin.is_saved_already(path, heard) { return :saved_already }
  origin.check_replaceable(path, heard)
  :replace(heard)
}

fn save_mended(path: Path, take bytes: List<u8>, flips: [Int], origin: Source, options: Options) {
  way: Way = if options.replace { way_to_replace(path, bytes, flips, origin) } else { :new_file }

  // allow(slow-guard): one pass over the positions, so that none is flipped twice
  recording.flip_bits(edit bytes, options.format, flips)
  match way {
    :new_file => io.save_new(path, bytes)
    :replace(heard) => origin.replace_file(path, bytes, heard)
    :saved_already => {}
  }
}

// A code was found, and this is the file that was read, but for the bits that its analysis blames.
spec fn is_right_to_save(saved: [u8], options: Options) -> Bool {
  any io.Reader.read_all(_) returned input {
    if options.follow {
      any analysis.follow(bits, _) returned found {
        found.verdict.has_code()
          and is_mended_copy(saved, input, options.format, bits, found.repairs.flips)
      }
    } else {
      any analysis.analyze(bits, _) returned found {
        found.verdict.has_code()
          and is_mended_copy(saved, input, options.format, bits, found.repairs.flips)
      }
    }
  }
}

spec fn is_mended_copy(saved: [u8], input: [u8], format: Format, bits: Bits, flips: [Int]) -> Bool {
  recording.holds(input, format, bits) and recording.differ_at(input, saved, format, flips)
}

fn print(text: Str) {
  io.with_stdout(add => add(text)) catch e {
    fail Failure.write_failed("the report is incomplete: {e.text()}")
  }
}

fn report_error(exit_code: u8, message: Str) -> u8 {
  io.report(exit_code, "beacon: {system.unquoted_line(message)}")
}

fn main() -> u8 {
  options = cli.read<Options>("beacon") catch e { return cli.report(e) }
  has_code = run(options) catch failure {
    return match failure {
      :bad_input(message) => report_error(2, message)
      :write_failed(message) => report_error(3, message)
    }
  }

  if has_code { 0 } else { 1 }
}
