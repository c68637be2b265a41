// Bursts of inverted bits.
import server/scenarios { CommandResult, run_command, write_file }
import ../main { with_tool }
import ../texts { as_text, expect_mended }

const bursts16: [u8] = embed "../../test/recordings/bursts16.bits"

test "bursts as long as a depth of 16 neither lose nor join codewords" with scenarios {
  text = as_text(bursts16, 512_000)
  with_tool(() => {
    write_file("bursts16.txt", text)
    expect run_command("bursts16.txt --max-width 160 --mended mended.txt") == CommandResult {
      stdout: """
        Recording  512,000 bits
        Widths     1-160
        Held out   bits 34134-68267, and every second stretch of 34134 after them
        Frame      128 bits, and the first whole one begins at bit 0
                   (beginning at any of 0-16 would fit as well)
        Code       16 codewords of 7 bits (4 data, 3 parity)
        Interleave depth 16

        Parity, with the held-out frames that pass (b0 is a frame's first bit, + is XOR)
          Codeword 1: bits 16-112 in steps of 16
            1827/1860  b80 = b16 + b32 + b48
            1828/1860  b96 = b32 + b48 + b64
            1829/1860  b112 = b16 + b32 + b64
          Codeword 2: bits 17-113 in steps of 16
            1827/1860  b81 = b17 + b33 + b49
            1828/1860  b97 = b33 + b49 + b65
            1828/1860  b113 = b17 + b33 + b65
          Codeword 3: bits 18-114 in steps of 16
            1827/1860  b82 = b18 + b34 + b50
            1827/1860  b98 = b34 + b50 + b66
            1830/1860  b114 = b18 + b34 + b66
          Codeword 4: bits 19-115 in steps of 16
            1828/1860  b83 = b19 + b35 + b51
            1826/1860  b99 = b35 + b51 + b67
            1827/1860  b115 = b19 + b35 + b67
          Codeword 5: bits 20-116 in steps of 16
            1828/1860  b84 = b20 + b36 + b52
            1825/1860  b100 = b36 + b52 + b68
            1827/1860  b116 = b20 + b36 + b68
          Codeword 6: bits 21-117 in steps of 16
            1824/1860  b85 = b21 + b37 + b53
            1830/1860  b101 = b37 + b53 + b69
            1828/1860  b117 = b21 + b37 + b69
          Codeword 7: bits 22-118 in steps of 16
            1823/1860  b86 = b22 + b38 + b54
            1831/1860  b102 = b38 + b54 + b70
            1827/1860  b118 = b22 + b38 + b70
          Codeword 8: bits 23-119 in steps of 16
            1825/1860  b87 = b23 + b39 + b55
            1830/1860  b103 = b39 + b55 + b71
            1828/1860  b119 = b23 + b39 + b71
          Codeword 9: bits 24-120 in steps of 16
            1826/1860  b88 = b24 + b40 + b56
            1830/1860  b104 = b40 + b56 + b72
            1826/1860  b120 = b24 + b40 + b72
          Codeword 10: bits 25-121 in steps of 16
            1828/1860  b89 = b25 + b41 + b57
            1829/1860  b105 = b41 + b57 + b73
            1827/1860  b121 = b25 + b41 + b73
          Codeword 11: bits 26-122 in steps of 16
            1830/1860  b90 = b26 + b42 + b58
            1830/1860  b106 = b42 + b58 + b74
            1828/1860  b122 = b26 + b42 + b74
          Codeword 12: bits 27-123 in steps of 16
            1830/1860  b91 = b27 + b43 + b59
            1830/1860  b107 = b43 + b59 + b75
            1827/1860  b123 = b27 + b43 + b75
          Codeword 13: bits 28-124 in steps of 16
            1829/1860  b92 = b28 + b44 + b60
            1831/1860  b108 = b44 + b60 + b76
            1828/1860  b124 = b28 + b44 + b76
          Codeword 14: bits 29-125 in steps of 16
            1830/1860  b93 = b29 + b45 + b61
            1831/1860  b109 = b45 + b61 + b77
            1827/1860  b125 = b29 + b45 + b77
          Codeword 15: bits 30-126 in steps of 16
            1830/1860  b94 = b30 + b46 + b62
            1830/1860  b110 = b46 + b62 + b78
            1828/1860  b126 = b30 + b46 + b78
          Codeword 16: bits 31-127 in steps of 16
            1829/1860  b95 = b31 + b47 + b63
            1831/1860  b111 = b47 + b63 + b79
            1829/1860  b127 = b31 + b47 + b79

        Constant padding, with the held-out frames that pass for each run's worst bit
            1852/1860  bits 0-15 = 1110101110010000

        Errors, in the whole recording
            1,880 isolated errors can be mended, at bits 3416-3418, ...
            0 other codewords are damaged, with no one bit to blame

        """,
    }

    expect_mended(text, 1880, [3416, 3417, 3418])
  })
}

const bursts8: [u8] = embed "../../test/recordings/bursts8.bits"

test "bursts neither lose nor join codewords at a depth of 8" with scenarios {
  text = as_text(bursts8, 288_000)
  with_tool(() => {
    write_file("bursts8.txt", text)
    expect run_command("bursts8.txt --max-width 96 --mended mended.txt") == CommandResult {
      stdout: """
        Recording  288,000 bits
        Widths     1-96
        Held out   bits 19200-38399, and every second stretch of 19200 after them
        Frame      72 bits, and the first whole one begins at bit 0
                   (beginning at any of 0-16 would fit as well)
        Code       8 codewords of 7 bits (4 data, 3 parity)
        Interleave depth 8

        Parity, with the held-out frames that pass (b0 is a frame's first bit, + is XOR)
          Codeword 1: bits 16-64 in steps of 8
            1828/1862  b48 = b16 + b24 + b32
            1838/1862  b56 = b24 + b32 + b40
            1836/1862  b64 = b16 + b24 + b40
          Codeword 2: bits 17-65 in steps of 8
            1830/1862  b49 = b17 + b25 + b33
            1837/1862  b57 = b25 + b33 + b41
            1836/1862  b65 = b17 + b25 + b41
          Codeword 3: bits 18-66 in steps of 8
            1833/1862  b50 = b18 + b26 + b34
            1835/1862  b58 = b26 + b34 + b42
            1837/1862  b66 = b18 + b26 + b42
          Codeword 4: bits 19-67 in steps of 8
            1833/1862  b51 = b19 + b27 + b35
            1834/1862  b59 = b27 + b35 + b43
            1835/1862  b67 = b19 + b27 + b43
          Codeword 5: bits 20-68 in steps of 8
            1836/1862  b52 = b20 + b28 + b36
            1833/1862  b60 = b28 + b36 + b44
            1835/1862  b68 = b20 + b28 + b44
          Codeword 6: bits 21-69 in steps of 8
            1836/1862  b53 = b21 + b29 + b37
            1832/1862  b61 = b29 + b37 + b45
            1837/1862  b69 = b21 + b29 + b45
          Codeword 7: bits 22-70 in steps of 8
            1835/1862  b54 = b22 + b30 + b38
            1835/1862  b62 = b30 + b38 + b46
            1838/1862  b70 = b22 + b30 + b46
          Codeword 8: bits 23-71 in steps of 8
            1836/1862  b55 = b23 + b31 + b39
            1834/1862  b63 = b31 + b39 + b47
            1832/1862  b71 = b23 + b31 + b47

        Constant padding, with the held-out frames that pass for each run's worst bit
            1850/1862  bits 0-15 = 1110101110010000

        Errors, in the whole recording
            881 isolated errors can be mended, at bits 765-767, ...
            0 other codewords are damaged, with no one bit to blame

        """,
    }

    expect_mended(text, 881, [765, 766, 767])
  })
}

const bursts_pass: [u8] = embed "../../test/recordings/bursts-pass.bits"

test "bursts neither lose nor join the codewords of a followed pass" with scenarios {
  text = as_text(bursts_pass, 185_000)
  with_tool(() => {
    write_file("bursts.txt", text)
    expect run_command("bursts.txt --follow --mended mended.txt") == CommandResult {
      stdout: """
        Recording  185,000 bits
        Widths     1-201
        Held out   bits 12334-24667, and every second stretch of 12334 after them
        Lock       2,497 frames on 1110101110010000, and 5,216 bits outside them
        Frame      72 bits, and the first locked one begins at bit 3001
        Code       8 codewords of 7 bits (4 data, 3 parity)
        Interleave depth 8

        Locks
            bits 3001-72984, 972 frames
            bits 73056-142967, 971 frames, slip -1
            bits 143040-182927, 554 frames, inverted

        Parity, with the held-out frames that pass (b0 is a frame's first bit, + is XOR)
          Codeword 1: bits 16-64 in steps of 8
            1174/1190  b48 = b16 + b24 + b32
            1175/1190  b56 = b16 + b24 + b40
            1174/1190  b64 = b16 + b32 + b40
          Codeword 2: bits 17-65 in steps of 8
            1176/1190  b49 = b17 + b25 + b33
            1174/1190  b57 = b17 + b25 + b41
            1174/1190  b65 = b17 + b33 + b41
          Codeword 3: bits 18-66 in steps of 8
            1177/1190  b50 = b18 + b26 + b34
            1175/1190  b58 = b18 + b26 + b42
            1175/1190  b66 = b18 + b34 + b42
          Codeword 4: bits 19-67 in steps of 8
            1177/1190  b51 = b19 + b27 + b35
            1175/1190  b59 = b19 + b27 + b43
            1174/1190  b67 = b19 + b35 + b43
          Codeword 5: bits 20-68 in steps of 8
            1180/1190  b52 = b20 + b28 + b36
            1176/1190  b60 = b20 + b28 + b44
            1173/1190  b68 = b20 + b36 + b44
          Codeword 6: bits 21-69 in steps of 8
            1180/1190  b53 = b21 + b29 + b37
            1178/1190  b61 = b21 + b29 + b45
            1176/1190  b69 = b21 + b37 + b45
          Codeword 7: bits 22-70 in steps of 8
            1179/1190  b54 = b22 + b30 + b38
            1179/1190  b62 = b22 + b30 + b46
            1176/1190  b70 = b22 + b38 + b46
          Codeword 8: bits 23-71 in steps of 8
            1179/1190  b55 = b23 + b31 + b39
            1180/1190  b63 = b23 + b31 + b47
            1178/1190  b71 = b23 + b39 + b47

        Constant padding, with the held-out frames that pass for each run's worst bit
            1183/1190  bits 0-15 = 1110101110010000

        Errors, in the whole recording
            412 isolated errors can be mended, at bits 4745, 4889-4890, ...
            0 other codewords are damaged, with no one bit to blame

        """,
    }

    expect_mended(text, 412, [4745, 4889, 4890])
  })
}
