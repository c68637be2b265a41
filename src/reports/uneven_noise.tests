// Dropouts, and noise that strikes one value more than the other.
import server/scenarios { CommandResult, read_file, run_command, write_file }
import ../main { with_tool }
import ../texts { as_text, expect_mended }

const dropouts_uncoded: [u8] = embed "../../test/recordings/dropouts-uncoded.bits"

test "short dropouts don't make a code of the sync word" with scenarios {
  text = as_text(dropouts_uncoded, 95_991)
  with_tool(() => {
    write_file("dropouts-uncoded.txt", text)
    expect run_command("dropouts-uncoded.txt --max-width 64 --mended mended.txt") == CommandResult {
      exit_code: 1,
      stdout: """
        Recording  95,991 bits
        Widths     1-64
        Held out   bits 6400-12799, and every second stretch of 6400 after them
        Frame      32 bits, and the first whole one begins at bit 23
                   (beginning at any of 0-31 would fit as well)
        Unchecked  frame bits 16-31

        Constant padding, with the held-out frames that pass for each run's worst bit
            1343/1393  bits 0-15 = 1110101110010000

        No code found. No parity equation cleared the evidence threshold.

        """,
    }

    expect read_file("mended.txt") is none
  })
}

const dropouts: [u8] = embed "../../test/recordings/dropouts.bits"

test "short dropouts don't add a codeword to a real code" with scenarios {
  text = as_text(dropouts, 89_981)
  with_tool(() => {
    write_file("dropouts.txt", text)
    expect run_command("dropouts.txt --max-width 64 --mended mended.txt") == CommandResult {
      stdout: """
        Recording  89,981 bits
        Widths     1-64
        Held out   bits 5999-11997, and every second stretch of 5999 after them
        Frame      30 bits, and the first whole one begins at bit 11
                   (beginning at any of 11-27 would fit as well)
        Code       2 codewords of 7 bits (4 data, 3 parity)
        Interleave depth 2

        Parity, with the held-out frames that pass (b0 is a frame's first bit, + is XOR)
          Codeword 1: bits 16-28 in steps of 2
            1377/1393  b24 = b16 + b18 + b20
            1372/1393  b26 = b18 + b20 + b22
            1372/1393  b28 = b16 + b18 + b22
          Codeword 2: bits 17-29 in steps of 2
            1377/1393  b25 = b17 + b19 + b21
            1370/1393  b27 = b19 + b21 + b23
            1370/1393  b29 = b17 + b19 + b23

        Constant padding, with the held-out frames that pass for each run's worst bit
            1352/1393  bits 0-15 = 1110101110010000

        Errors, in the whole recording
            137 isolated errors can be mended, at bits 210, 537, 599, ...
            0 other codewords are damaged, with no one bit to blame

        """,
    }

    expect_mended(text, 137, [210, 537, 599])
  })
}

const dropouts_both: [u8] = embed "../../test/recordings/dropouts-both.bits"

test "dropouts of either value leave the sync word whole" with scenarios {
  text = as_text(dropouts_both, 127_973)
  with_tool(() => {
    write_file("dropouts-both.txt", text)
    expect run_command("dropouts-both.txt --max-width 64 --mended mended.txt") == CommandResult {
      exit_code: 1,
      stdout: """
        Recording  127,973 bits
        Widths     1-64
        Held out   bits 8532-17063, and every second stretch of 8532 after them
        Frame      32 bits, and the first whole one begins at bit 5
                   (beginning at any of 0-31 would fit as well)
        Unchecked  frame bits 16-31

        Constant padding, with the held-out frames that pass for each run's worst bit
            1815/1861  bits 0-15 = 1110101110010000

        No code found. No parity equation cleared the evidence threshold.

        """,
    }

    expect read_file("mended.txt") is none
  })
}

const weak: [u8] = embed "../../test/recordings/weak.bits"

test "a code is found though the receiver loses ones" with scenarios {
  text = as_text(weak, 74_996)
  with_tool(() => {
    write_file("weak.txt", text)
    expect run_command("weak.txt --max-width 64 --mended mended.txt") == CommandResult {
      stdout: """
        Recording  74,996 bits
        Widths     1-64
        Held out   bits 5000-9999, and every second stretch of 5000 after them
        Frame      30 bits, and the first whole one begins at bit 26
                   (beginning at any of 0-12, 26-29 would fit as well)
        Code       2 codewords of 7 bits (4 data, 3 parity)
        Interleave depth 2

        Parity, with the held-out frames that pass (b0 is a frame's first bit, + is XOR)
          Codeword 1: bits 16-28 in steps of 2
            1131/1160  b24 = b16 + b18 + b20
            1134/1160  b26 = b18 + b20 + b22
            1132/1160  b28 = b16 + b18 + b22
          Codeword 2: bits 17-29 in steps of 2
            1121/1160  b25 = b17 + b19 + b21
            1127/1160  b27 = b19 + b21 + b23
            1127/1160  b29 = b17 + b19 + b23

        Constant padding, with the held-out frames that pass for each run's worst bit
            1138/1160  bits 0-15 = 1110101110010000

        Errors, in the whole recording
            231 isolated errors can be mended, at bits 139, 556, 594, ...
            0 other codewords are damaged, with no one bit to blame

        """,
    }

    expect_mended(text, 231, [139, 556, 594])
  })
}

const strong: [u8] = embed "../../test/recordings/strong.bits"

test "a code is found though the receiver mostly loses zeros" with scenarios {
  text = as_text(strong, 92_988)
  with_tool(() => {
    write_file("strong.txt", text)
    expect run_command("strong.txt --max-width 64 --mended mended.txt") == CommandResult {
      stdout: """
        Recording  92,988 bits
        Widths     1-64
        Held out   bits 6200-12399, and every second stretch of 6200 after them
        Frame      31 bits, and the first whole one begins at bit 19
                   (beginning at any of 0-4, 19-30 would fit as well)
        Code       1 codeword of 15 bits (11 data, 4 parity)
        Interleave none

        Parity, with the held-out frames that pass (b0 is a frame's first bit, + is XOR)
          Codeword 1: bits 16-30
            1322/1393  b27 = b16 + b17 + b18 + b19 + b21 + b23 + b24
            1309/1393  b28 = b17 + b18 + b19 + b20 + b22 + b24 + b25
            1302/1393  b29 = b18 + b19 + b20 + b21 + b23 + b25 + b26
            1315/1393  b30 = b16 + b17 + b18 + b20 + b22 + b23 + b26

        Constant padding, with the held-out frames that pass for each run's worst bit
            1363/1393  bits 0-15 = 1110101110010000

        Errors, in the whole recording
            320 isolated errors can be mended, at bits 139, 170, 512, ...
            0 other codewords are damaged, with no one bit to blame

        """,
    }

    expect_mended(text, 320, [139, 170, 512])
  })
}

const weak_habit: [u8] = embed "../../test/recordings/weak-habit.bits"

test "sign bits aren't a code under uneven noise" with scenarios {
  text = as_text(weak_habit, 95_995)
  with_tool(() => {
    write_file("weak-habit.txt", text)
    expect run_command("weak-habit.txt --max-width 64 --mended mended.txt") == CommandResult {
      exit_code: 1,
      stdout: """
        Recording  95,995 bits
        Widths     1-64
        Held out   bits 6400-12799, and every second stretch of 6400 after them
        Frame      32 bits, and the first whole one begins at bit 27
                   (beginning at any of 0-31 would fit as well)
        Unchecked  frame bits 16-31

        Constant padding, with the held-out frames that pass for each run's worst bit
            1379/1393  bits 0-15 = 1110101110010000

        No code found. No parity equation cleared the evidence threshold.

        """,
    }

    expect read_file("mended.txt") is none
  })
}
