// These tests run the real main on a simulated machine. Those in reports/ do too, a topic to a
// file.
import server/scenarios { CommandResult, read_file, read_file_bytes, run_command, write_file }
import ./samples { Beacon, sync16, sync7 }
import ./texts { as_text, differences, digits_of }

pub fn with_tool(scene: fn()) { scenarios.run(main, autostart: false, scene) }

pub const beacon = Beacon { sync: sync7, codewords: 2, is_interleaved: true, offset: 5 }

test "a code is reported in full" with scenarios {
  var values = beacon.record(1, 600)
  values[5 + 50 * 21 + 2] = not values[5 + 50 * 21 + 2]  // These two frames are held out.
  values[5 + 51 * 21 + 9] = not values[5 + 51 * 21 + 9]
  values[5 + 90 * 21 + 9] = not values[5 + 90 * 21 + 9]  // This one is searched.
  with_tool(() => {
    write_file("in", samples.to_digits(values))
    expect run_command("in --max-width 30") == CommandResult {
      stdout: """
        Recording  12,605 bits
        Widths     1-30
        Held out   bits 841-1681, and every second stretch of 841 after them
        Frame      21 bits, and the first whole one begins at bit 5
                   (beginning at any of 5-12 would fit as well)
        Code       2 codewords of 7 bits (4 data, 3 parity)
        Interleave depth 2

        Parity, with the held-out frames that pass (b0 is a frame's first bit, + is XOR)
          Codeword 1: bits 7-19 in steps of 2
            273/274  b15 = b7 + b9 + b11
            273/274  b17 = b7 + b9 + b13
            274/274  b19 = b7 + b11 + b13
          Codeword 2: bits 8-20 in steps of 2
            274/274  b16 = b8 + b10 + b12
            274/274  b18 = b8 + b10 + b14
            274/274  b20 = b8 + b12 + b14

        Constant padding, with the held-out frames that pass for each run's worst bit
            273/274  bits 0-6 = 1110010

        Errors, in the whole recording
            2 isolated errors can be mended, at bits 1085, 1904
            0 other codewords are damaged, with no one bit to blame

        """,
    }
  })

  expect samples.count_by_hand(values, 21, 5, [7, 9, 11, 15], false) == (273, 274)
}

test "padding alone is reported, but isn't a code" with scenarios {
  values = Beacon { rules: [], tail: "0" }.record(1, 600)
  with_tool(() => {
    expect run_command("-", input: samples.to_digits(values)) == CommandResult {
      exit_code: 1,
      stdout: """
        Recording  3,000 bits
        Widths     1-14
        Held out   bits 200-399, and every second stretch of 200 after them
        Frame      5 bits, and the first whole one begins at bit 0
                   (beginning at any of 0-4 would fit as well)
        Unchecked  frame bits 0-3

        Constant padding, with the held-out frames that pass for each run's worst bit
            280/280  bit 4 = 0

        No code found. No parity equation cleared the evidence threshold.

        """,
    }
  })
}

test "noise, and a recording that's too short, have no code" with scenarios {
  with_tool(() => {
    noise = run_command("-", input: samples.to_digits(samples.noise(1, 3000)))
    expect noise.exit_code == 1
    expect noise.stdout.ends_with("\nNo code found. No equation cleared the evidence threshold.\n")
    expect run_command("- -f packed", input: "ab") == CommandResult {
      exit_code: 1,
      stdout: "Recording  16 bits\n\nNo code found. The recording is too short to search.\n",
    }
  })
}

test "widths and sample counts that make no sense are refused" with scenarios {
  options = each("--min-width 0", "--min-width 9 --max-width 8", "--samples 0")
  with_tool(() => { expect run_command("- {options}").exit_code == 2 })
}

test "input that can't be read is refused with exit code 2" with scenarios {
  with_tool(() => {
    expect run_command("x")
      == CommandResult { exit_code: 2, stderr: "beacon: \"x\": no such file or folder\n" }
    expect run_command("-", input: "01x") == CommandResult {
      exit_code: 2,
      stderr: "beacon: the byte at offset 2 isn't 0, 1 or white space. "
        + "For raw bytes, use --format packed\n",
    }
  })
}

const raw: [u8] = embed "../test/recordings/bytes.bits"

test "a packed recording is read, and its mended copy is packed too" with scenarios {
  with_tool(() => {
    write_file("bytes.bits", raw)
    expect run_command("bytes.bits --format packed --mended mended.bits") == CommandResult {
      stdout: """
        Recording  24,000 bits
        Widths     1-61
        Held out   bits 1600-3199, and every second stretch of 1600 after them
        Frame      8 bits, and the first whole one begins at bit 2
                   (beginning at any of 0-2 would fit as well)
        Code       1 codeword of 6 bits (3 data, 3 parity)
        Interleave none

        Parity, with the held-out frames that pass (b0 is a frame's first bit, + is XOR)
          Codeword 1: bits 0-5
            1389/1393  b3 = b0 + b1
            1392/1393  b4 = b0 + b2
            1390/1393  b5 = b1 + b2

        Constant padding, with the held-out frames that pass for each run's worst bit
            1393/1393  bits 6-7 = 01

        Errors, in the whole recording
            12 isolated errors can be mended, at bits 3562, 6163, 6850, ...
            0 other codewords are damaged, with no one bit to blame

        """,
    }

    mended = read_file_bytes("mended.bits") else panic("there's no mended copy")
    changed = differences(digits_of(raw), digits_of(mended))
    expect changed.size == 12 and changed[..3] == [3562, 6163, 6850]
  })
}

const convolutional: [u8] = embed "../test/recordings/convolutional.bits"

test "a convolutional code is reported as one, and not as blocks" with scenarios {
  text = as_text(convolutional, 40_000)
  with_tool(() => {
    write_file("conv.txt", text)
    expect run_command("conv.txt") == CommandResult {
      exit_code: 1,
      stdout: """
        Recording  40,000 bits
        Widths     1-84
        Held out   bits 2667-5333, and every second stretch of 2667 after them

        No code found. Bits do depend on their neighbors, but at every alignment, and not in blocks.
        That suggests a convolutional code, a test pattern, or a signal that's sampled too often.

        """,
    }
  })
}

test "a recording that's too short to follow has no Lock line, and nothing is saved"
    with scenarios {
  with_tool(() => {
    input = "{sync16} 0110011\t0110011\r\n"
    expect run_command("- --follow --mended mended.txt", input: input) == CommandResult {
      exit_code: 1,
      stdout: "Recording  30 bits\n\nNo code found. The recording is too short to search.\n",
    }

    expect read_file("mended.txt") is none
  })
}

test "a bad byte is named by its offset in the file, and nothing is saved" with scenarios {
  with_tool(() => {
    write_file("typo.txt", "0101 1100\n01O1\n")
    expect run_command("typo.txt --mended mended.txt") == CommandResult {
      exit_code: 2,
      stderr: "beacon: the byte at offset 12 isn't 0, 1 or white space. "
        + "For raw bytes, use --format packed\n",
    }

    expect read_file("mended.txt") is none
  })
}
