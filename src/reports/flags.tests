// Rare flags in a code.
import server/scenarios { CommandResult, run_command, write_file }
import ../main { with_tool }
import ../texts { as_text, expect_mended }

const flags: [u8] = embed "../../test/recordings/flags.bits"

test "rare flags under a CRC cost none of its equations" with scenarios {
  text = as_text(flags, 200_000)
  with_tool(() => {
    write_file("flags.txt", text)
    expect run_command("flags.txt --max-width 96 --mended mended.txt") == CommandResult {
      stdout: """
        Recording  200,000 bits
        Widths     1-96
        Held out   bits 13334-26667, and every second stretch of 13334 after them
        Frame      80 bits, and the first whole one begins at bit 0
                   (beginning at any of 0-16 would fit as well)
        Code       1 codeword of 64 bits (48 data, 16 parity)
        Interleave none

        Parity, with the held-out frames that pass (b0 is a frame's first bit, + is XOR)
          Codeword 1: bits 16-79
            1144/1160  b64 = b16 + b22 + b29 + b31 + b32 + b36 + b37 + b38 + b42 + b44 + b45 + b52 + b53 + b56 + b60
            1137/1160  b65 = b16 + b17 + b23 + b30 + b32 + b33 + b37 + b38 + b39 + b43 + b45 + b46 + b53 + b54 + b57 + b61
            1139/1160  b66 = b17 + b18 + b24 + b31 + b33 + b34 + b38 + b39 + b40 + b44 + b46 + b47 + b54 + b55 + b58 + b62
            1141/1160  b67 = b16 + b18 + b19 + b25 + b32 + b34 + b35 + b39 + b40 + b41 + b45 + b47 + b48 + b55 + b56 + b59 + b63
            1137/1160  b68 = b16 + b17 + b19 + b20 + b26 + b33 + b35 + b36 + b40 + b41 + b42 + b46 + b48 + b49 + b56 + b57 + b60 + b64
            1141/1160  b69 = b17 + b18 + b20 + b21 + b27 + b34 + b36 + b37 + b41 + b42 + b43 + b47 + b49 + b50 + b57 + b58 + b61 + b65
            1138/1160  b70 = b18 + b19 + b21 + b22 + b28 + b35 + b37 + b38 + b42 + b43 + b44 + b48 + b50 + b51 + b58 + b59 + b62 + b66
            1139/1160  b71 = b19 + b20 + b23 + b31 + b32 + b37 + b39 + b42 + b43 + b49 + b51 + b53 + b56 + b59 + b63 + b64 + b67
            1141/1160  b72 = b20 + b21 + b24 + b32 + b33 + b38 + b40 + b43 + b44 + b50 + b52 + b54 + b57 + b60 + b64 + b65 + b68
            1140/1160  b73 = b21 + b22 + b25 + b33 + b34 + b39 + b41 + b44 + b45 + b51 + b53 + b55 + b58 + b61 + b65 + b66 + b69
            1143/1160  b74 = b17 + b22 + b26 + b28 + b30 + b34 + b35 + b39 + b47 + b50 + b52 + b57 + b59 + b63 + b66 + b69 + b73
            1138/1160  b75 = b17 + b24 + b26 + b27 + b31 + b32 + b33 + b37 + b39 + b40 + b47 + b48 + b51 + b55 + b59
            1140/1160  b76 = b18 + b25 + b27 + b28 + b32 + b33 + b34 + b38 + b40 + b41 + b48 + b49 + b52 + b56 + b60
            1143/1160  b77 = b19 + b26 + b28 + b29 + b33 + b34 + b35 + b39 + b41 + b42 + b49 + b50 + b53 + b57 + b61
            1142/1160  b78 = b20 + b27 + b29 + b30 + b34 + b35 + b36 + b40 + b42 + b43 + b50 + b51 + b54 + b58 + b62
            1142/1160  b79 = b21 + b28 + b30 + b31 + b35 + b36 + b37 + b41 + b43 + b44 + b51 + b52 + b55 + b59 + b63

        Constant padding, with the held-out frames that pass for each run's worst bit
            1157/1160  bits 0-15 = 1110101110010000

        Errors, in the whole recording
            159 isolated errors can be mended, at bits 1961, 2420, 3401, ...
            3 other codewords are damaged, with no one bit to blame

        """,
    }

    expect_mended(text, 159, [1961, 2420, 3401])
  })
}
