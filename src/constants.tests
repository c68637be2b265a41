// Each digit of the pattern is a constant that never lapses, and each ? is a bit that varies.
pub fn of_pattern(pattern: Str) -> Constants {
  Constants {
    bits: pattern.bytes.map<Constant?>(digit => {
      level = Level { failures: 0, frames: 1000, weight: 1 }
      if digit == '?' { none } else { Constant { value: digit == '1', level } }
    }),
  }
}

pub fn pattern_of(frame: Constants) -> Text {
  frame.bits.map(bit => if bit is some(constant) { "{Int(constant.value)}" } else { "?" }).join("")
}

fn sync_bits(pattern: Str) -> Text { pattern_of(of_pattern(pattern).in_sync_words()) }

test sync_bits {
  "1110010?10?"  => "1110010????"
  "010?00?1110"  => "010????1110"
  "111001?0000?" => "????????????"
  "1110010"      => "1110010"
  "0000000"      => "???????"
}

test "a sync word may run around the end of the frame" {
  frame = of_pattern("010??1110")
  expect frame.sync_starts() == [5] and frame.sync_size(5) == 7 and frame.count_before(1) == 5
  expect pattern_of(frame.begun_at(5)) == "1110010??" and frame.begun_at(-4) == frame.begun_at(5)
  expect of_pattern("001?1000").longest_equal_run() == 5
}

test "a new count goes to each constant in turn, and can put one below the threshold" {
  levels = [0, 51, 50].map(failures => Level { failures, frames: 1000, weight: 1 })
  frame = of_pattern("1?0?1").recounted(levels)
  expect pattern_of(frame) == "1?0?1" and pattern_of(frame.above_threshold()) == "1???1"
}
