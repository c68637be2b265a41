// Why rounding doesn't spoil the margin.
part of noise

proof fn margin_is_bounded(seen: F64, frames: F64, scale: F64) {
  require 0.0 <= seen <= 2e12, 1.0 <= frames <= 2e12, 1.0 <= scale <= 2e7

  spec lucky = with_luck(seen)
  spec expected = leeway * scale * (lucky / frames) * frames
  claim 1.9999 * seen + 1.0 <= with_luck(expected)
  claim with_luck(expected) <= scale * (3.0 * seen + 60.0)
}
