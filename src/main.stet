// The command: it reads the options and the recording, and prints what the other modules find.
import cli
import io
import system
import ./recording { Format, NotABit }

// Finds the block length, parity rules and interleaving in a recording of bits.
data Options {
  file: cli.FileOrDash,    // the recording, or - for standard input
  format: Format = :text,  // text is 0s and 1s, and packed is 8 bits a byte, highest first
}

Options is cli.Cli { file as "FILE", format as "-f --format" }

type Failure = bad_input(Text) | write_failed(Text)

fn run(options: Options) {
  bytes = io.reader_or_stdin(options.file.path()).read_all() catch e {
    fail Failure.bad_input("{e}")
  }

  bits = recording.decode(bytes, options.format) catch NotABit(e) {
    fail Failure.bad_input(
      "the byte at offset {e.offset} isn't 0, 1 or white space. For raw bytes, use --format packed"
    )
  }

  print("Read {bits.size} bits.\n")
}

fn print(text: Str) {
  io.with_stdout(add => add(text)) catch e {
    fail Failure.write_failed("the report is incomplete: {e.text()}")
  }
}

fn report_error(exit_code: u8, message: Str) -> u8 {
  io.report(exit_code, "beacon: {system.unquoted_line(message)}")
}

fn main() -> u8 {
  options = cli.read<Options>("beacon") catch e { return cli.report(e) }
  run(options) catch failure {
    return match failure {
      :bad_input(message) => report_error(2, message)
      :write_failed(message) => report_error(3, message)
    }
  }

  0
}
