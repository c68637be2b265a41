// Following a pass through static, slips and inversions.
import server/scenarios { CommandResult, read_file, run_command, write_file }
import ../main { with_tool }
import ../texts { as_text, expect_mended }

const slips: [u8] = embed "../../test/recordings/slips.bits"

test "a code is followed through slips" with scenarios {
  text = as_text(slips, 59_978)
  with_tool(() => {
    write_file("slips.txt", text)
    expect run_command("slips.txt --follow --mended mended.txt") == CommandResult {
      stdout: """
        Recording  59,978 bits
        Widths     1-106
        Held out   bits 3999-7997, and every second stretch of 3999 after them
        Lock       1,994 frames on 1110101110010000, and 158 bits outside them
        Frame      30 bits, and the first locked one begins at bit 11
        Code       2 codewords of 7 bits (4 data, 3 parity)
        Interleave depth 2

        Locks
            bits 11-11830, 394 frames
            bits 11860-24129, 409 frames, slip -1
            bits 24159-35678, 384 frames, slip -1
            bits 35707-48276, 419 frames, slip -2
            bits 48308-59947, 388 frames, slip +1

        Parity, with the held-out frames that pass (b0 is a frame's first bit, + is XOR)
          Codeword 1: bits 16-28 in steps of 2
            918/926  b24 = b16 + b18 + b20
            924/926  b26 = b18 + b20 + b22
            920/926  b28 = b16 + b18 + b22
          Codeword 2: bits 17-29 in steps of 2
            920/926  b25 = b17 + b19 + b21
            923/926  b27 = b19 + b21 + b23
            921/926  b29 = b17 + b19 + b23

        Constant padding, with the held-out frames that pass for each run's worst bit
            922/926  bits 0-15 = 1110101110010000

        Errors, in the whole recording
            47 isolated errors can be mended, at bits 1744, 2517, 3396, ...
            0 other codewords are damaged, with no one bit to blame

        """,
    }

    expect_mended(text, 47, [1744, 2517, 3396])
  })
}

const static: [u8] = embed "../../test/recordings/static.bits"

test "static has no lock and no code" with scenarios {
  text = as_text(static, 40_000)
  with_tool(() => {
    write_file("static.txt", text)
    expect run_command("static.txt --follow --max-width 64 --mended mended.txt") == CommandResult {
      exit_code: 1,
      stdout: """
        Recording  40,000 bits
        Widths     1-64
        Held out   bits 2667-5333, and every second stretch of 2667 after them
        Lock       none

        No code found. No equation cleared the evidence threshold.

        """,
    }

    expect read_file("mended.txt") is none
  })
}

const pass: [u8] = embed "../../demo/whole-pass.bits"

test "a whole pass is followed through static, slips and inversions" with scenarios {
  text = as_text(pass, 137_944)
  with_tool(() => {
    write_file("pass.txt", text)
    expect run_command("pass.txt --follow --max-width 64 --mended mended.txt") == CommandResult {
      stdout: """
        Recording  137,944 bits
        Widths     1-64
        Held out   bits 9197-18393, and every second stretch of 9197 after them
        Lock       1,476 frames on 111110101111001100100000, and 70,048 bits outside them
        Frame      46 bits, and the first locked one begins at bit 34514
        Code       2 codewords of 11 bits (6 data, 5 parity)
        Interleave depth 2

        Locks
            bits 34514-39205, 102 frames
            bits 39251-41734, 54 frames, slip -1
            bits 42008-45181, 69 frames, inverted, slip -3
            bits 45227-52954, 168 frames, inverted, slip -1
            bits 53001-78254, 549 frames
            bits 78300-89247, 238 frames, slip -1
            bits 89292-97571, 180 frames, slip -2
            bits 97984-98903, 20 frames, slip -2
            bits 98996-103411, 96 frames, inverted

        Parity, with the held-out frames that pass (b0 is a frame's first bit, + is XOR)
          Codeword 1: bits 24-44 in steps of 2
            687/692  b36 = b24 + b26 + b28
            685/692  b38 = b30 + b32 + b34
            690/692  b40 = b24 + b30
            687/692  b42 = b26 + b32
            689/692  b44 = b28 + b34
          Codeword 2: bits 25-45 in steps of 2
            688/692  b37 = b25 + b27 + b29
            689/692  b39 = b31 + b33 + b35
            690/692  b41 = b25 + b31
            690/692  b43 = b27 + b33
            691/692  b45 = b29 + b35

        Constant padding, with the held-out frames that pass for each run's worst bit
            688/692  bits 0-23 = 111110101111001100100000

        Errors, in the whole recording
            49 isolated errors can be mended, at bits 34591, 34961, 34998, ...
            1 other codeword is damaged, with no one bit to blame

        """,
    }

    expect_mended(text, 49, [34591, 34961, 34998])
  })
}

const flipped: [u8] = embed "../../test/recordings/flipped.bits"

test "upright is the polarity with more locked frames, and not the first lock's" with scenarios {
  text = as_text(flipped, 67_994)
  with_tool(() => {
    write_file("flipped.txt", text)
    expect run_command("flipped.txt --follow --max-width 64 --mended mended.txt") == CommandResult {
      stdout: """
        Recording  67,994 bits
        Widths     1-64
        Held out   bits 4533-9065, and every second stretch of 4533 after them
        Lock       1,992 frames on 11101101111000100000, and 266 bits outside them
        Frame      34 bits, and the first locked one begins at bit 28
        Code       1 codeword of 14 bits (8 data, 6 parity)
        Interleave none

        Locks
            bits 28-14273, 419 frames, inverted
            bits 14308-52013, 1,109 frames
            bits 52048-57759, 168 frames, inverted
            bits 57896-67959, 296 frames, inverted

        Parity, with the held-out frames that pass (b0 is a frame's first bit, + is XOR)
          Codeword 1: bits 20-33
            915/924  b28 = b20 + b21 + b22 + b23
            918/924  b29 = b24 + b25 + b26 + b27
            922/924  b30 = b20 + b24
            917/924  b31 = b21 + b25
            920/924  b32 = b22 + b26
            919/924  b33 = b23 + b27

        Constant padding, with the held-out frames that pass for each run's worst bit
            922/924  bits 0-19 = 11101101111000100000

        Errors, in the whole recording
            36 isolated errors can be mended, at bits 2225, 3108, 3556, ...
            0 other codewords are damaged, with no one bit to blame

        """,
    }

    expect_mended(text, 36, [2225, 3108, 3556])
  })
}

const lock_edges: [u8] = embed "../../test/recordings/lock-edges.bits"

test "locks run through brief silences, and end where the rules say" with scenarios {
  text = as_text(lock_edges, 66_022)
  with_tool(() => {
    write_file("lock-edges.txt", text)
    expect run_command("lock-edges.txt --follow --max-width 64 --mended mended.txt")
      == CommandResult {
        stdout: """
          Recording  66,022 bits
          Widths     1-64
          Held out   bits 4402-8803, and every second stretch of 4402 after them
          Lock       2,061 frames on 1110101110010000, and 4,192 bits outside them
          Frame      30 bits, and the first locked one begins at bit 0
          Code       2 codewords of 7 bits (4 data, 3 parity)
          Interleave depth 2
          Silence    3 frames left out

          Locks
              bits 0-11969, 399 frames
              bits 12090-20969, 296 frames
              bits 22800-23039, 8 frames
              bits 24000-41999, 600 frames
              bits 43237-54006, 359 frames, slip +7
              bits 54022-65991, 399 frames, slip +15

          Parity, with the held-out frames that pass (b0 is a frame's first bit, + is XOR)
            Codeword 1: bits 16-28 in steps of 2
              914/918  b24 = b16 + b18 + b20
              915/918  b26 = b18 + b20 + b22
              915/918  b28 = b16 + b18 + b22
            Codeword 2: bits 17-29 in steps of 2
              916/918  b25 = b17 + b19 + b21
              917/918  b27 = b19 + b21 + b23
              914/918  b29 = b17 + b19 + b23

          Constant padding, with the held-out frames that pass for each run's worst bit
              915/918  bits 0-15 = 1110101110010000

          Errors, in the whole recording
              25 isolated errors can be mended, at bits 1068, 1583, 5990, ...
              0 other codewords are damaged, with no one bit to blame

          """,
      }

    expect_mended(text, 25, [1068, 1583, 5990])
  })
}

const mimic: [u8] = embed "../../test/recordings/mimic.bits"

test "data that mimics the sync word doesn't take the lock" with scenarios {
  text = as_text(mimic, 79_219)
  with_tool(() => {
    write_file("mimic.txt", text)
    expect run_command("mimic.txt --follow --max-width 64 --mended mended.txt") == CommandResult {
      stdout: """
        Recording  79,219 bits
        Widths     1-64
        Held out   bits 5282-10563, and every second stretch of 5282 after them
        Lock       1,798 frames on 1110101110010000, and 107 bits outside them
        Frame      44 bits, and the first locked one begins at bit 35
        Code       2 codewords of 14 bits (8 data, 6 parity)
        Interleave depth 2

        Locks
            bits 35-48434, 1,100 frames
            bits 48463-79174, 698 frames, slip -16

        Parity, with the held-out frames that pass (b0 is a frame's first bit, + is XOR)
          Codeword 1: bits 16-42 in steps of 2
            828/833  b32 = b16 + b18 + b20 + b22
            830/833  b34 = b24 + b26 + b28 + b30
            830/833  b36 = b16 + b24
            830/833  b38 = b18 + b26
            832/833  b40 = b20 + b28
            830/833  b42 = b22 + b30
          Codeword 2: bits 17-43 in steps of 2
            829/833  b33 = b17 + b19 + b21 + b23
            827/833  b35 = b25 + b27 + b29 + b31
            827/833  b37 = b17 + b25
            832/833  b39 = b19 + b27
            829/833  b41 = b21 + b29
            832/833  b43 = b23 + b31

        Constant padding, with the held-out frames that pass for each run's worst bit
            832/833  bits 0-15 = 1110101110010000

        Errors, in the whole recording
            41 isolated errors can be mended, at bits 1066, 2937, 5875, ...
            3 other codewords are damaged, with no one bit to blame

        """,
    }

    expect_mended(text, 41, [1066, 2937, 5875])
  })
}

const drift_uncoded: [u8] = embed "../../test/recordings/drift-uncoded.bits"

test "an uncoded beacon gets its locks, its padding and no code" with scenarios {
  text = as_text(drift_uncoded, 51_164)
  with_tool(() => {
    write_file("drift-uncoded.txt", text)
    expect run_command("drift-uncoded.txt --follow --max-width 64 --mended mended.txt")
      == CommandResult {
        exit_code: 1,
        stdout: """
          Recording  51,164 bits
          Widths     1-64
          Held out   bits 3411-6821, and every second stretch of 3411 after them
          Lock       1,562 frames on 1110101110010000, and 1,180 bits outside them
          Frame      32 bits, and the first locked one begins at bit 27
          Unchecked  frame bits 16-31

          Locks
              bits 27-1882, 58 frames
              bits 1914-3513, 50 frames, slip -1
              bits 3545-4632, 34 frames, slip -1
              bits 4696-6039, 42 frames, slip -1
              bits 6071-7606, 48 frames, slip -1
              bits 7638-9781, 67 frames, slip -1
              bits 9845-11444, 50 frames, slip -1
              bits 11476-12723, 39 frames, slip -1
              bits 12755-14034, 40 frames, slip -1
              bits 14098-16209, 66 frames, slip -1
              bits 16241-17936, 53 frames, slip -1
              bits 17968-19471, 47 frames, slip -1
              bits 19503-20462, 30 frames, slip -1
              bits 20494-22477, 62 frames, slip -1
              bits 22509-23820, 41 frames, slip -1
              bits 23852-25931, 65 frames, slip -1
              bits 25963-27050, 34 frames, slip -1
              bits 27082-28617, 48 frames, slip -1
              bits 28649-30728, 65 frames, slip -1
              bits 30760-32231, 46 frames, slip -1
              bits 32263-33222, 30 frames, slip -1
              bits 33286-34789, 47 frames, slip -1
              bits 34821-36868, 64 frames, slip -1
              bits 36900-38627, 54 frames, slip -1
              bits 38659-40194, 48 frames, slip -1
              bits 40226-41601, 43 frames, slip -1
              bits 41633-42880, 39 frames, slip -1
              bits 42912-45023, 66 frames, slip -1
              bits 45055-45982, 29 frames, slip -1
              bits 46046-47613, 49 frames, slip -1
              bits 47645-49180, 48 frames, slip -1
              bits 49212-51131, 60 frames, slip -1

          Constant padding, with the held-out frames that pass for each run's worst bit
              715/720  bits 0-15 = 1110101110010000

          No code found. No parity equation cleared the evidence threshold.

          """,
      }

    expect read_file("mended.txt") is none
  })
}

const no_sync: [u8] = embed "../../test/recordings/no-sync.bits"

test "with no sync word, following gives the steady answer" with scenarios {
  text = as_text(no_sync, 31_496)
  with_tool(() => {
    write_file("no-sync.txt", text)
    expect run_command("no-sync.txt --follow --max-width 64 --mended mended.txt") == CommandResult {
      stdout: """
        Recording  31,496 bits
        Widths     1-64
        Held out   bits 2100-4199, and every second stretch of 2100 after them
        Lock       none
        Frame      21 bits, and the first whole one begins at bit 17
        Code       3 codewords of 7 bits (4 data, 3 parity)
        Interleave depth 3

        Parity, with the held-out frames that pass (b0 is a frame's first bit, + is XOR)
          Codeword 1: bits 0-18 in steps of 3
            689/693  b12 = b0 + b3 + b6
            691/693  b15 = b3 + b6 + b9
            687/693  b18 = b0 + b3 + b9
          Codeword 2: bits 1-19 in steps of 3
            686/693  b13 = b1 + b4 + b7
            688/693  b16 = b4 + b7 + b10
            690/693  b19 = b1 + b4 + b10
          Codeword 3: bits 2-20 in steps of 3
            690/693  b14 = b2 + b5 + b8
            688/693  b17 = b5 + b8 + b11
            685/693  b20 = b2 + b5 + b11

        Errors, in the whole recording
            48 isolated errors can be mended, at bits 1087, 1527, 2003, ...
            0 other codewords are damaged, with no one bit to blame

        """,
    }

    expect_mended(text, 48, [1087, 1527, 2003])
  })
}
