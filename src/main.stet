// The command: it reads the options and the recording, and prints what the other modules find.
import cli
import file_changes
import io
import system
import ./analysis
import ./bits { Bits }
import ./frames { Width }
import ./recording { Format, NotABit }
import ./report
import ./search { Plan, SampleCount }
import ./source { Source }

// Finds the block length, parity rules and interleaving in a recording of bits.
data Options {
  file: cli.FileOrDash,       // the recording, or - for standard input
  format: Format = :text,     // text is 0s and 1s, and packed is 8 bits a byte, highest first
  mended: cli.File?,          // save a mended copy of the recording as this new file
  replace: Bool,              // let --mended replace a file that exists, but never the recording
  follow: Bool,               // lock onto the sync word, through static, slips and inversions
  min_width: Width = 1,       // the narrowest frame to try, in bits
  max_width: Width = 512,     // the widest frame to try, in bits
  samples: SampleCount = 32,  // samples for each width: more take longer, but bear more noise
}
  where min_width <= max_width, "--min-width is above --max-width",
    not replace or mended is not none, "--replace needs --mended"

Options is cli.Cli {
  file as "FILE", format as "-f --format", mended as "-o --mended NEW_FILE"
}

type Failure = bad_input(Text) | write_failed(Text)

// Returns whether a code was found.
fn run(options: Options) -> Bool {
  // Both ways that it writes a file are all or nothing. Only `--replace` can replace one.
  claim never uses files except [files.read, io.save_new, replace_file]
  claim if not options.replace { replace_file never called }

  // Either way, what's saved is the mended copy.
  claim before io.save_new(_, saved) { is_right_to_save(saved, options) }
  claim before replace_file(_, saved, _, _) { is_right_to_save(saved, options) }
  claim before replace_file(replaced, _, _, _) { check_replaceable(path: replaced) returned _ }

  origin = source.open(options.file.path()) catch e { fail Failure.bad_input("{e}") }
  var bytes = origin.reader().read_all() catch e { fail Failure.bad_input("{e}") }

  bits = recording.decode(bytes, options.format) catch NotABit(e) {
    fail Failure.bad_input(
      "the byte at offset {e.offset} isn't 0, 1 or white space. For raw bytes, use --format packed"
    )
  }

  plan = Plan {
    min_width: options.min_width,
    max_width: options.max_width,
    samples: options.samples,
  }

  found = if options.follow { analysis.follow(bits, plan) } else { analysis.analyze(bits, plan) }
  has_code = found.verdict.has_code()

  // Saving comes first, since a reader that closes the pipe ends the program.
  if has_code and options.mended is some(file) {
    (path, flips) = (file.path(), found.repairs.flips)
    {
      if not options.replace {
        // allow(slow-guard): one pass over the positions, so that none is flipped twice
        recording.flip_bits(edit bytes, options.format, flips)
        io.save_new(path, bytes)
      } else if not (flips.is_empty() and is_saved_already(path, origin, bytes)) {
        check_replaceable(path, origin, bytes)
        var mended = copy bytes

        // allow(slow-guard): the same pass
        recording.flip_bits(edit mended, options.format, flips)
        replace_file(path, mended, origin, heard: bytes)
      }
    } catch io.Error(e) {
      fail not_saved("{e}")
    }
  }

  print(report.describe(found))
  has_code
}

// A code was found, and this is the file that was read, but for the bits that its analysis blames.
spec fn is_right_to_save(saved: [u8], options: Options) -> Bool {
  any io.Reader.read_all(_) returned input {
    if options.follow {
      any analysis.follow(bits, _) returned found {
        found.verdict.has_code()
          and is_mended_copy(saved, input, options.format, bits, found.repairs.flips)
      }
    } else {
      any analysis.analyze(bits, _) returned found {
        found.verdict.has_code()
          and is_mended_copy(saved, input, options.format, bits, found.repairs.flips)
      }
    }
  }
}

spec fn is_mended_copy(saved: [u8], input: [u8], format: Format, bits: Bits, flips: [Int]) -> Bool {
  recording.holds(input, format, bits) and recording.differ_at(input, saved, format, flips)
}

// Whether a file that may be a piped recording has just these bytes. It's then best left alone,
// since a receiver that has it open would go on adding to the one that was replaced.
fn is_saved_already(path: Path, origin: Source, bytes: [u8]) -> Bool {
  target = io.stat(path) else return false
  origin.is_unknown()
    and target.kind is :file
    and target.size == bytes.size
    and begins_with(path, bytes)
}

// Fails unless the name is free, or belongs to an ordinary file that isn't the recording.
fn check_replaceable(path: Path, origin: Source, heard: [u8]) {
  target = io.stat(path) else return
  if target.kind is :folder { fail io.error(path, :is_folder) }
  if target.kind is not :file { fail io.error(path, :not_file) }
  if origin.is_file(target) { fail not_saved("--mended names the recording itself") }

  // After `cat FILE |`, the recording is only known by its bytes, and it may have grown since.
  if origin.is_unknown() and begins_with(path, heard) {
    fail not_saved("--mended names a file that may be the recording, since it begins the same way")
  }
}

// Compares a piece at a time, since the file may be large.
fn begins_with(path: Path, bytes: [u8]) -> Bool {
  var reader = io.reader(path), rest = bytes
  while reader.next() is some(piece) {
    rest = rest.strip_prefix(piece) else return piece.starts_with(rest)
  }

  rest.is_empty()
}

// Writing takes a while, and the recording may be renamed meanwhile. So the name is checked again
// when all that's left is to put the copy in its place.
fn replace_file(path: Path, mended: [u8], origin: Source, heard: [u8]) {
  file_changes.save_by_writer(path, out => {
    out.add(mended)
    out.sync()
    check_replaceable(path, origin, heard)
  })
}

fn not_saved(reason: Str) -> Failure { :write_failed("nothing was saved: {reason}") }

fn print(text: Str) {
  io.with_stdout(add => add(text)) catch e {
    fail Failure.write_failed("the report is incomplete: {e.text()}")
  }
}

fn report_error(exit_code: u8, message: Str) -> u8 {
  io.report(exit_code, "beacon: {system.unquoted_line(message)}")
}

fn main() -> u8 {
  options = cli.read<Options>("beacon") catch e { return cli.report(e) }
  has_code = run(options) catch failure {
    return match failure {
      :bad_input(message) => report_error(2, message)
      :write_failed(message) => report_error(3, message)
    }
  }

  if has_code { 0 } else { 1 }
}
