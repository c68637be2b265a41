// Static, without --follow.
import server/scenarios { CommandResult, run_command, write_file }
import ../main { with_tool }
import ../texts { as_text, expect_mended }

const twentieth: [u8] = embed "../../test/recordings/twentieth.bits"

test "static on a twentieth joins no codewords, and puts no sync bit in an equation"
    with scenarios {
  text = as_text(twentieth, 60_000)
  with_tool(() => {
    write_file("twentieth.txt", text)
    expect run_command("twentieth.txt --max-width 64 --mended mended.txt") == CommandResult {
      stdout: """
        Recording  60,000 bits
        Widths     1-64
        Held out   bits 4000-7999, and every second stretch of 4000 after them
        Frame      30 bits, and the first whole one begins at bit 12
                   (beginning at any of 0-16 would fit as well)
        Code       2 codewords of 7 bits (4 data, 3 parity)
        Interleave depth 2
        Unchecked  frame bits 0, 2, 18-19, 21-22, 25

        Parity, with the held-out frames that pass (b0 is a frame's first bit, + is XOR)
          Codeword 1: bits 4-16 in steps of 2
            921/927  b12 = b4 + b6 + b8
            917/927  b14 = b6 + b8 + b10
            918/927  b16 = b4 + b6 + b10
          Codeword 2: bits 5-17 in steps of 2
            920/927  b13 = b5 + b7 + b9
            924/927  b15 = b7 + b9 + b11
            922/927  b17 = b5 + b7 + b11

        Constant padding, with the held-out frames that pass for each run's worst bit
            926/927  bit 1 = 0
            926/927  bit 3 = 0
            927/927  bit 20 = 1
            925/927  bits 23-24 = 01
            925/927  bits 26-29 = 1001

        Errors, in the whole recording
            100 isolated errors can be mended, at bits 4075, 5990, 7223, ...
            124 other codewords are damaged, with no one bit to blame

        """,
    }

    expect_mended(text, 100, [4075, 5990, 7223])
  })
}

const ends_bits: [u8] = embed "../../test/recordings/ends.bits"

test "static at both ends costs no code, though it hides the sync word" with scenarios {
  text = as_text(ends_bits, 176_000)
  with_tool(() => {
    write_file("ends.txt", text)
    expect run_command("ends.txt --max-width 64 --mended mended.txt") == CommandResult {
      stdout: """
        Recording  176,000 bits
        Widths     1-64
        Held out   bits 11734-23467, and every second stretch of 11734 after them
        Frame      44 bits, and the first whole one begins at bit 0
                   (beginning at any of 0-16 would fit as well)
        Code       4 codewords of 7 bits (4 data, 3 parity)
        Interleave depth 4
        Unchecked  frame bits 0-15

        Parity, with the held-out frames that pass (b0 is a frame's first bit, + is XOR)
          Codeword 1: bits 16-40 in steps of 4
            1843/1860  b32 = b16 + b20 + b24
            1837/1860  b36 = b20 + b24 + b28
            1836/1860  b40 = b16 + b20 + b28
          Codeword 2: bits 17-41 in steps of 4
            1847/1860  b33 = b17 + b21 + b25
            1848/1860  b37 = b21 + b25 + b29
            1847/1860  b41 = b17 + b21 + b29
          Codeword 3: bits 18-42 in steps of 4
            1849/1860  b34 = b18 + b22 + b26
            1849/1860  b38 = b22 + b26 + b30
            1850/1860  b42 = b18 + b22 + b30
          Codeword 4: bits 19-43 in steps of 4
            1839/1860  b35 = b19 + b23 + b27
            1834/1860  b39 = b23 + b27 + b31
            1838/1860  b43 = b19 + b23 + b31

        Errors, in the whole recording
            332 isolated errors can be mended, at bits 5653, 5660, 5663, ...
            864 other codewords are damaged, with no one bit to blame

        """,
    }

    expect_mended(text, 332, [5653, 5660, 5663])
  })
}

const tenth: [u8] = embed "../../test/recordings/tenth.bits"

test "static on a tenth of the recording costs no code" with scenarios {
  text = as_text(tenth, 288_000)
  with_tool(() => {
    write_file("tenth.txt", text)
    expect run_command("tenth.txt --max-width 96 --mended mended.txt") == CommandResult {
      stdout: """
        Recording  288,000 bits
        Widths     1-96
        Held out   bits 19200-38399, and every second stretch of 19200 after them
        Frame      72 bits, and the first whole one begins at bit 0
                   (beginning at any of 0-16 would fit as well)
        Code       8 codewords of 7 bits (4 data, 3 parity)
        Interleave depth 8
        Unchecked  frame bits 0-15

        Parity, with the held-out frames that pass (b0 is a frame's first bit, + is XOR)
          Codeword 1: bits 16-64 in steps of 8
            1851/1862  b48 = b16 + b24 + b32
            1845/1862  b56 = b24 + b32 + b40
            1850/1862  b64 = b16 + b24 + b40
          Codeword 2: bits 17-65 in steps of 8
            1849/1862  b49 = b17 + b25 + b33
            1849/1862  b57 = b25 + b33 + b41
            1850/1862  b65 = b17 + b25 + b41
          Codeword 3: bits 18-66 in steps of 8
            1845/1862  b50 = b18 + b26 + b34
            1844/1862  b58 = b26 + b34 + b42
            1850/1862  b66 = b18 + b26 + b42
          Codeword 4: bits 19-67 in steps of 8
            1839/1862  b51 = b19 + b27 + b35
            1846/1862  b59 = b27 + b35 + b43
            1838/1862  b67 = b19 + b27 + b43
          Codeword 5: bits 20-68 in steps of 8
            1845/1862  b52 = b20 + b28 + b36
            1847/1862  b60 = b28 + b36 + b44
            1847/1862  b68 = b20 + b28 + b44
          Codeword 6: bits 21-69 in steps of 8
            1852/1862  b53 = b21 + b29 + b37
            1850/1862  b61 = b29 + b37 + b45
            1852/1862  b69 = b21 + b29 + b45
          Codeword 7: bits 22-70 in steps of 8
            1847/1862  b54 = b22 + b30 + b38
            1849/1862  b62 = b30 + b38 + b46
            1845/1862  b70 = b22 + b30 + b46
          Codeword 8: bits 23-71 in steps of 8
            1845/1862  b55 = b23 + b31 + b39
            1851/1862  b63 = b31 + b39 + b47
            1846/1862  b71 = b23 + b31 + b47

        Errors, in the whole recording
            800 isolated errors can be mended, at bits 13850-13851, 13855, ...
            2,375 other codewords are damaged, with no one bit to blame

        """,
    }

    expect_mended(text, 800, [13850, 13851, 13855])
  })
}

const rise_bits: [u8] = embed "../../test/recordings/rise.bits"

test "static before a CRC costs none of its equations" with scenarios {
  text = as_text(rise_bits, 224_000)
  with_tool(() => {
    write_file("rise.txt", text)
    expect run_command("rise.txt --max-width 64 --mended mended.txt") == CommandResult {
      stdout: """
        Recording  224,000 bits
        Widths     1-64
        Held out   bits 14934-29867, and every second stretch of 14934 after them
        Frame      56 bits, and the first whole one begins at bit 0
                   (beginning at any of 0-16 would fit as well)
        Code       1 codeword of 40 bits (32 data, 8 parity)
        Interleave none
        Unchecked  frame bits 0-15

        Parity, with the held-out frames that pass (b0 is a frame's first bit, + is XOR)
          Codeword 1: bits 16-55
            1828/1860  b48 = b17 + b18 + b20 + b25 + b27 + b29 + b30 + b32 + b34 + b36 + b40 + b41 + b42
            1829/1860  b49 = b18 + b19 + b21 + b26 + b28 + b30 + b31 + b33 + b35 + b37 + b41 + b42 + b43
            1833/1860  b50 = b16 + b19 + b20 + b22 + b27 + b29 + b31 + b32 + b34 + b36 + b38 + b42 + b43 + b44
            1827/1860  b51 = b16 + b17 + b20 + b21 + b23 + b28 + b30 + b32 + b33 + b35 + b37 + b39 + b43 + b44 + b45
            1826/1860  b52 = b17 + b18 + b21 + b22 + b24 + b29 + b31 + b33 + b34 + b36 + b38 + b40 + b44 + b45 + b46
            1831/1860  b53 = b18 + b19 + b22 + b23 + b25 + b30 + b32 + b34 + b35 + b37 + b39 + b41 + b45 + b46 + b47
            1823/1860  b54 = b19 + b20 + b23 + b24 + b26 + b31 + b33 + b35 + b36 + b38 + b40 + b42 + b46 + b47 + b48
            1827/1860  b55 = b16 + b17 + b19 + b24 + b26 + b28 + b29 + b31 + b33 + b35 + b39 + b40 + b41 + b47

        Errors, in the whole recording
            137 isolated errors can be mended, at bits 14525, 14637, 15054, ...
            273 other codewords are damaged, with no one bit to blame

        """,
    }

    expect_mended(text, 137, [14525, 14637, 15054])
  })
}

const set_bits: [u8] = embed "../../test/recordings/set.bits"

test "static after a Golay code costs none of its equations" with scenarios {
  text = as_text(set_bits, 256_000)
  with_tool(() => {
    write_file("set.txt", text)
    expect run_command("set.txt --max-width 96 --mended mended.txt") == CommandResult {
      stdout: """
        Recording  256,000 bits
        Widths     1-96
        Held out   bits 17067-34133, and every second stretch of 17067 after them
        Frame      64 bits, and the first whole one begins at bit 0
                   (beginning at any of 0-16 would fit as well)
        Code       2 codewords of 24 bits (12 data, 12 parity)
        Interleave depth 2
        Unchecked  frame bits 0-15

        Parity, with the held-out frames that pass (b0 is a frame's first bit, + is XOR)
          Codeword 1: bits 16-62 in steps of 2
            1840/1860  b40 = b16 + b20 + b26 + b32 + b34 + b36 + b38
            1838/1860  b42 = b16 + b18 + b20 + b22 + b26 + b28 + b32
            1838/1860  b44 = b18 + b20 + b22 + b24 + b28 + b30 + b34
            1839/1860  b46 = b20 + b22 + b24 + b26 + b30 + b32 + b36
            1838/1860  b48 = b22 + b24 + b26 + b28 + b32 + b34 + b38
            1838/1860  b50 = b16 + b20 + b24 + b28 + b30 + b32 + b38
            1847/1860  b52 = b16 + b18 + b20 + b22 + b30 + b36 + b38
            1836/1860  b54 = b16 + b18 + b22 + b24 + b26 + b34 + b36
            1843/1860  b56 = b18 + b20 + b24 + b26 + b28 + b36 + b38
            1836/1860  b58 = b16 + b22 + b28 + b30 + b32 + b34 + b36
            1844/1860  b60 = b18 + b24 + b30 + b32 + b34 + b36 + b38
            1839/1860  b62 = b16 + b18 + b26 + b28 + b30 + b34 + b38
          Codeword 2: bits 17-63 in steps of 2
            1830/1860  b41 = b17 + b21 + b27 + b33 + b35 + b37 + b39
            1834/1860  b43 = b17 + b19 + b21 + b23 + b27 + b29 + b33
            1835/1860  b45 = b19 + b21 + b23 + b25 + b29 + b31 + b35
            1831/1860  b47 = b21 + b23 + b25 + b27 + b31 + b33 + b37
            1834/1860  b49 = b23 + b25 + b27 + b29 + b33 + b35 + b39
            1837/1860  b51 = b17 + b21 + b25 + b29 + b31 + b33 + b39
            1825/1860  b53 = b17 + b19 + b21 + b23 + b31 + b37 + b39
            1833/1860  b55 = b17 + b19 + b23 + b25 + b27 + b35 + b37
            1832/1860  b57 = b19 + b21 + b25 + b27 + b29 + b37 + b39
            1829/1860  b59 = b17 + b23 + b29 + b31 + b33 + b35 + b37
            1832/1860  b61 = b19 + b25 + b31 + b33 + b35 + b37 + b39
            1840/1860  b63 = b17 + b19 + b27 + b29 + b31 + b35 + b39

        Errors, in the whole recording
            189 isolated errors can be mended, at bits 2426, 3241, 4577, ...
            563 other codewords are damaged, with no one bit to blame

        """,
    }

    expect_mended(text, 189, [2426, 3241, 4577])
  })
}

const fade_bits: [u8] = embed "../../test/recordings/fade.bits"

test "one fade into static costs no code" with scenarios {
  text = as_text(fade_bits, 176_000)
  with_tool(() => {
    write_file("fade.txt", text)
    expect run_command("fade.txt --max-width 64 --mended mended.txt") == CommandResult {
      stdout: """
        Recording  176,000 bits
        Widths     1-64
        Held out   bits 11734-23467, and every second stretch of 11734 after them
        Frame      44 bits, and the first whole one begins at bit 0
                   (beginning at any of 0-16 would fit as well)
        Code       4 codewords of 7 bits (4 data, 3 parity)
        Interleave depth 4
        Unchecked  frame bits 0-15

        Parity, with the held-out frames that pass (b0 is a frame's first bit, + is XOR)
          Codeword 1: bits 16-40 in steps of 4
            1855/1860  b32 = b16 + b20 + b24
            1854/1860  b36 = b20 + b24 + b28
            1856/1860  b40 = b16 + b20 + b28
          Codeword 2: bits 17-41 in steps of 4
            1853/1860  b33 = b17 + b21 + b25
            1856/1860  b37 = b21 + b25 + b29
            1857/1860  b41 = b17 + b21 + b29
          Codeword 3: bits 18-42 in steps of 4
            1850/1860  b34 = b18 + b22 + b26
            1849/1860  b38 = b22 + b26 + b30
            1851/1860  b42 = b18 + b22 + b30
          Codeword 4: bits 19-43 in steps of 4
            1850/1860  b35 = b19 + b23 + b27
            1849/1860  b39 = b23 + b27 + b31
            1852/1860  b43 = b19 + b23 + b31

        Errors, in the whole recording
            152 isolated errors can be mended, at bits 104, 1261, 2047, ...
            887 other codewords are damaged, with no one bit to blame

        """,
    }

    expect_mended(text, 152, [104, 1261, 2047])
  })
}

const static_and_silence: [u8] = embed "../../test/recordings/static-and-silence.bits"

test "static beside silence costs no code, and only the silence is left out" with scenarios {
  text = as_text(static_and_silence, 120_000)
  with_tool(() => {
    write_file("both.txt", text)
    expect run_command("both.txt --mended mended.txt") == CommandResult {
      stdout: """
        Recording  120,000 bits
        Widths     1-158
        Held out   bits 8000-15999, and every second stretch of 8000 after them
        Frame      30 bits, and the first whole one begins at bit 0
                   (beginning at any of 0-16 would fit as well)
        Code       2 codewords of 7 bits (4 data, 3 parity)
        Interleave depth 2
        Silence    601 frames left out

        Parity, with the held-out frames that pass (b0 is a frame's first bit, + is XOR)
          Codeword 1: bits 16-28 in steps of 2
            1520/1529  b24 = b16 + b18 + b20
            1523/1529  b26 = b16 + b18 + b22
            1521/1529  b28 = b16 + b20 + b22
          Codeword 2: bits 17-29 in steps of 2
            1520/1529  b25 = b17 + b19 + b21
            1518/1529  b27 = b17 + b19 + b23
            1524/1529  b29 = b17 + b21 + b23

        Constant padding, with the held-out frames that pass for each run's worst bit
            1526/1529  bits 0-15 = 1110101110010000

        Errors, in the whole recording
            203 isolated errors can be mended, at bits 1940, 1945, 1968, ...
            122 other codewords are damaged, with no one bit to blame

        """,
    }

    expect_mended(text, 203, [1940, 1945, 1968])
  })
}
