// Slow data, and where a frame begins.
import server/scenarios { CommandResult, read_file, run_command, write_file }
import ../main { with_tool }
import ../texts { as_text }

const count: [u8] = embed "../../test/recordings/count.bits"

test "without a sync word, a slow count doesn't move the frame or get good bits flipped"
    with scenarios {
  text = as_text(count, 41_987)
  with_tool(() => {
    write_file("count.txt", text)
    expect run_command("count.txt --max-width 64 --mended mended.txt") == CommandResult {
      stdout: """
        Recording  41,987 bits
        Widths     1-64
        Held out   bits 2800-5599, and every second stretch of 2800 after them
        Frame      14 bits, and the first whole one begins at bit 3
                   (beginning at any of 1-3 would fit as well)
        Code       1 codeword of 12 bits (8 data, 4 parity)
        Interleave none

        Parity, with the held-out frames that pass (b0 is a frame's first bit, + is XOR)
          Codeword 1: bits 0-11
            1393/1393  b8 = b0 + b2 + b4 + b5
            1393/1393  b9 = b0 + b1 + b3 + b5 + b6
            1393/1393  b10 = b1 + b5 + b6 + b7 + b8
            1393/1393  b11 = b1 + b3 + b4 + b7

        Constant padding, with the held-out frames that pass for each run's worst bit
            1393/1393  bits 12-13 = 10

        Errors, in the whole recording
            0 isolated errors can be mended
            0 other codewords are damaged, with no one bit to blame

        """,
    }

    expect read_file("mended.txt") == text
  })
}
