// Saving the mended copy, with --replace and without.
import server/scenarios { CommandResult, read_file, read_file_bytes, run_command, write_file }
import ../main { with_tool, beacon }
import ../samples
import ../texts { as_text }

test "a mended copy is the recording as it was sent" with scenarios {
  sent = beacon.record(1, 600)
  var heard = copy sent
  for frame in 0..600 by 9 {
    at = 5 + 21 * frame + 7 + frame % 14
    heard[at] = not heard[at]
  }

  with_tool(() => {
    write_file("in", samples.to_digits(heard) + "\n")
    expect run_command("in --max-width 30 -o out").exit_code == 0
    expect read_file("out") == samples.to_digits(sent) + "\n"
  })
}

test "no file is overwritten, and none is made without a code" with scenarios {
  digits = samples.to_digits(samples.damage(beacon.record(1, 600), 1, 0.002))
  with_tool(() => {
    write_file("in", digits)
    expect run_command("in --max-width 30 -o in") == CommandResult {
      exit_code: 3,
      stderr: "beacon: nothing was saved: \"in\": it already exists\n",
    }

    expect read_file("in") == digits
    expect run_command("in --max-width 6 -o out").exit_code == 1
    expect read_file("out") is none
  })
}

const steady: [u8] = embed "../../test/recordings/steady.bits"
const steady_uncoded: [u8] = embed "../../test/recordings/steady-uncoded.bits"
const evening: [u8] = embed "../../test/recordings/evening.bits"

fn older_try() -> Text { "an older and longer try\n".repeat(1500) }

fn refusal(reason: Str) -> CommandResult {
  CommandResult { exit_code: 3, stderr: "beacon: nothing was saved: {reason}\n" }
}

test "a mended copy replaces an older and longer file" with scenarios {
  with_tool(() => {
    write_file("steady.txt", as_text(steady, 29_981, 80))
    write_file("mended.txt", older_try())
    expect run_command("steady.txt --max-width 40 --mended mended.txt --replace") == CommandResult {
      stdout: """
        Recording  29,981 bits
        Widths     1-40
        Held out   bits 1999-3997, and every second stretch of 1999 after them
        Frame      30 bits, and the first whole one begins at bit 11
                   (beginning at any of 11-27 would fit as well)
        Code       2 codewords of 7 bits (4 data, 3 parity)
        Interleave depth 2

        Parity, with the held-out frames that pass (b0 is a frame's first bit, + is XOR)
          Codeword 1: bits 16-28 in steps of 2
            456/459  b24 = b16 + b18 + b20
            459/459  b26 = b18 + b20 + b22
            457/459  b28 = b16 + b18 + b22
          Codeword 2: bits 17-29 in steps of 2
            457/459  b25 = b17 + b19 + b21
            457/459  b27 = b19 + b21 + b23
            458/459  b29 = b17 + b19 + b23

        Constant padding, with the held-out frames that pass for each run's worst bit
            457/459  bits 0-15 = 1110101110010000

        Errors, in the whole recording
            15 isolated errors can be mended, at bits 4385, 6152, 6306, ...
            0 other codewords are damaged, with no one bit to blame

        """,
    }

    expect run_command("mended.txt --max-width 40") == CommandResult {
      stdout: """
        Recording  29,981 bits
        Widths     1-40
        Held out   bits 1999-3997, and every second stretch of 1999 after them
        Frame      30 bits, and the first whole one begins at bit 11
                   (beginning at any of 11-27 would fit as well)
        Code       2 codewords of 7 bits (4 data, 3 parity)
        Interleave depth 2

        Parity, with the held-out frames that pass (b0 is a frame's first bit, + is XOR)
          Codeword 1: bits 16-28 in steps of 2
            459/459  b24 = b16 + b18 + b20
            459/459  b26 = b18 + b20 + b22
            459/459  b28 = b16 + b18 + b22
          Codeword 2: bits 17-29 in steps of 2
            459/459  b25 = b17 + b19 + b21
            459/459  b27 = b19 + b21 + b23
            459/459  b29 = b17 + b19 + b23

        Constant padding, with the held-out frames that pass for each run's worst bit
            457/459  bits 0-15 = 1110101110010000

        Errors, in the whole recording
            0 isolated errors can be mended
            0 other codewords are damaged, with no one bit to blame

        """,
    }
  })
}

test "a followed pass only replaces a file with --replace" with scenarios {
  with_tool(() => {
    write_file("evening.txt", as_text(evening, 44_976, 80))
    write_file("mended.txt", older_try())
    expect run_command("evening.txt --follow --max-width 40 --mended mended.txt")
      == refusal("\"mended.txt\": it already exists")
    expect read_file("mended.txt") == older_try()

    expect run_command("evening.txt --follow --max-width 40 --mended mended.txt --replace")
      == CommandResult {
        stdout: """
          Recording  44,976 bits
          Widths     1-40
          Held out   bits 2999-5997, and every second stretch of 2999 after them
          Lock       1,193 frames on 1110101110010000, and 9,186 bits outside them
          Frame      30 bits, and the first locked one begins at bit 4511
          Code       2 codewords of 7 bits (4 data, 3 parity)
          Interleave depth 2

          Locks
              bits 4511-13990, 316 frames
              bits 14051-25150, 370 frames, inverted
              bits 25179-29378, 140 frames, inverted, slip -2
              bits 29439-40448, 367 frames

          Parity, with the held-out frames that pass (b0 is a frame's first bit, + is XOR)
            Codeword 1: bits 16-28 in steps of 2
              589/590  b24 = b16 + b18 + b20
              590/590  b26 = b18 + b20 + b22
              590/590  b28 = b16 + b18 + b22
            Codeword 2: bits 17-29 in steps of 2
              588/590  b25 = b17 + b19 + b21
              587/590  b27 = b19 + b21 + b23
              589/590  b29 = b17 + b19 + b23

          Constant padding, with the held-out frames that pass for each run's worst bit
              587/590  bits 0-15 = 1110101110010000

          Errors, in the whole recording
              12 isolated errors can be mended, at bits 13108, 14729, 16928, ...
              0 other codewords are damaged, with no one bit to blame

          """,
      }

    expect run_command("mended.txt --follow --max-width 40") == CommandResult {
      stdout: """
        Recording  44,976 bits
        Widths     1-40
        Held out   bits 2999-5997, and every second stretch of 2999 after them
        Lock       1,193 frames on 1110101110010000, and 9,186 bits outside them
        Frame      30 bits, and the first locked one begins at bit 4511
        Code       2 codewords of 7 bits (4 data, 3 parity)
        Interleave depth 2

        Locks
            bits 4511-13990, 316 frames
            bits 14051-25150, 370 frames, inverted
            bits 25179-29378, 140 frames, inverted, slip -2
            bits 29439-40448, 367 frames

        Parity, with the held-out frames that pass (b0 is a frame's first bit, + is XOR)
          Codeword 1: bits 16-28 in steps of 2
            590/590  b24 = b16 + b18 + b20
            590/590  b26 = b18 + b20 + b22
            590/590  b28 = b16 + b18 + b22
          Codeword 2: bits 17-29 in steps of 2
            590/590  b25 = b17 + b19 + b21
            590/590  b27 = b19 + b21 + b23
            590/590  b29 = b17 + b19 + b23

        Constant padding, with the held-out frames that pass for each run's worst bit
            587/590  bits 0-15 = 1110101110010000

        Errors, in the whole recording
            0 isolated errors can be mended
            0 other codewords are damaged, with no one bit to blame

        """,
    }
  })
}

test "nothing is replaced if there's no code, or the recording is bad" with scenarios {
  with_tool(() => {
    write_file("uncoded.txt", as_text(steady_uncoded, 30_000, 80))
    write_file("mended.txt", older_try())
    expect run_command("uncoded.txt --max-width 40 --mended mended.txt --replace")
      == CommandResult {
        exit_code: 1,
        stdout: """
          Recording  30,000 bits
          Widths     1-40
          Held out   bits 2000-3999, and every second stretch of 2000 after them
          Frame      30 bits, and the first whole one begins at bit 0
                     (beginning at any of 0-29 would fit as well)
          Unchecked  frame bits 16-29

          Constant padding, with the held-out frames that pass for each run's worst bit
              460/462  bits 0-15 = 1110101110010000

          No code found. No parity equation cleared the evidence threshold.

          """,
      }

    expect run_command("- --mended mended.txt --replace", input: "01x").exit_code == 2
    expect run_command("missing --mended mended.txt --replace").exit_code == 2
    expect read_file("mended.txt") == older_try()
  })
}

test "a folder can't be replaced" with scenarios {
  with_tool(() => {
    write_file("steady.txt", as_text(steady, 29_981, 80))
    write_file("copies/old.txt", "0110\n")
    expect run_command("steady.txt --max-width 40 --mended copies --replace")
      == refusal("\"copies\": it's a folder")
    expect read_file("copies/old.txt") == "0110\n"
  })
}

test "--replace needs --mended" with scenarios {
  with_tool(() => {
    write_file("steady.txt", as_text(steady, 29_981, 80))
    expect run_command("steady.txt --max-width 40 --replace")
      == CommandResult { exit_code: 2, stderr: "beacon: --replace needs --mended (see --help)\n" }
  })
}

const begins_alike = "--mended names a file that may be the recording, since it begins the same way"

// A short recording with a code, and errors to mend.
fn mendable(seed: Int) -> Text {
  samples.to_digits(samples.damage(beacon.record(seed, 600), seed, 0.002))
}

test "the recording is never replaced, however its name is spelled" with scenarios {
  name = each("in", "./in")
  with_tool(() => {
    write_file("in", mendable(1))
    expect run_command("in --max-width 30 -o {name} --replace")
      == refusal("--mended names the recording itself")

    // With no code there's nothing to save, and so nothing to refuse.
    expect run_command("in --max-width 6 -o {name} --replace") == run_command("in --max-width 6")
    expect read_file("in") == mendable(1)
  })
}

test "a piped recording is known by its bytes" with scenarios {
  heard = mendable(1)
  command = "- --max-width 30 -o in --replace"
  with_tool(() => {
    for recording in ["{heard}", "{heard}\n"] {
      write_file("in", recording)
      expect run_command(command, input: heard) == refusal(begins_alike)
      expect read_file("in") == recording
    }

    all_but_last = heard[..heard.size - 1]
    for other in ["{all_but_last}", "{all_but_last} ", "{all_but_last} 0"] {
      write_file("in", other)
      expect run_command(command, input: heard).exit_code == 0
    }
  })
}

test "a piped recording with nothing to mend can be saved again and again" with scenarios {
  clean = samples.to_digits(beacon.record(1, 600))
  with_tool(() => {
    for _ in 0..2 {
      expect run_command("- --max-width 30 -o out --replace", input: clean).exit_code == 0
      expect read_file("out") == clean
    }
  })
}

test "--replace gives the copy and the report that a new name does" with scenarios {
  (format, heard) = each(("text", as_text(steady, 29_981).into_bytes()), ("packed", copy steady))
  command = "{each("in", "-")} -f {format} --max-width 30 {each("", "--follow")}"
  with_tool(() => {
    write_file("in", heard)
    expected = run_command("{command} -o new", input: heard)
    expect expected.exit_code == 0 and read_file_bytes("new") != heard

    for old_size in [none, some(0), some(heard.size), some(2 * heard.size)] {
      if old_size is some(size) { write_file("out", List.filled(size, u8(0xff))) }
      expect run_command("{command} -o out --replace", input: heard) == expected
      expect read_file_bytes("out") == read_file_bytes("new")
    }
  })
}

test "a kill, a power cut or a failing disk leaves the old file or the whole copy" with scenarios {
  with_tool(() => {
    // The blank lines make the copy too long for one write.
    write_file("in", mendable(1) + "\n".repeat(100_000))
    write_file("out", older_try())
    scenarios.check_all_or_nothing("in --min-width 21 --max-width 21 --samples 4 -o out --replace")
    expect read_file("out") != older_try()
  })
}

test "a full disk leaves the old file, and gives no report" with scenarios {
  with_tool(() => {
    write_file("in", mendable(1))
    write_file("out", older_try())
    scenarios.set_disk_fault(:full)
    expect run_command("in --max-width 30 -o out --replace") == refusal("\"out\": the disk is full")
    expect read_file("out") == older_try()
  })
}

test "two runs that replace one file leave one of their copies whole" with scenarios {
  options = "--min-width 21 --max-width 21 --samples 4 -o out --replace"
  with_tool(() => {
    write_file("first", mendable(1))
    write_file("second", mendable(2))
    write_file("out", older_try())
    scenarios.check_concurrent("first {options}", "second {options}")
    expect read_file("out") != older_try()
  })
}

const growing: [u8] = embed "../../test/recordings/growing.bits"

test "a piped recording that has grown since it was read isn't replaced" with scenarios {
  with_tool(() => {
    write_file("growing.txt", as_text(growing, 60_000))
    expect run_command(
      "- --max-width 40 --mended growing.txt --replace",
      input: as_text(growing, 30_000),
    ) == refusal(begins_alike)
    expect read_file("growing.txt") == as_text(growing, 60_000)
    expect run_command("growing.txt --max-width 40") == CommandResult {
      stdout: """
        Recording  60,000 bits
        Widths     1-40
        Held out   bits 4000-7999, and every second stretch of 4000 after them
        Frame      30 bits, and the first whole one begins at bit 0
                   (beginning at any of 0-16 would fit as well)
        Code       2 codewords of 7 bits (4 data, 3 parity)
        Interleave depth 2

        Parity, with the held-out frames that pass (b0 is a frame's first bit, + is XOR)
          Codeword 1: bits 16-28 in steps of 2
            925/928  b24 = b16 + b18 + b20
            925/928  b26 = b18 + b20 + b22
            922/928  b28 = b16 + b18 + b22
          Codeword 2: bits 17-29 in steps of 2
            922/928  b25 = b17 + b19 + b21
            925/928  b27 = b19 + b21 + b23
            923/928  b29 = b17 + b19 + b23

        Constant padding, with the held-out frames that pass for each run's worst bit
            926/928  bits 0-15 = 1110101110010000

        Errors, in the whole recording
            33 isolated errors can be mended, at bits 740, 1339, 1546, ...
            0 other codewords are damaged, with no one bit to blame

        """,
    }
  })
}
