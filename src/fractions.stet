// Exact fractions, for proofs.

pub spec data Fraction { top: Int, bottom: Int } where bottom > 0

pub spec fn Fraction.plus(self, other: Fraction) -> Fraction {
  Fraction { top: @top * other.bottom + other.top * @bottom, bottom: @bottom * other.bottom }
}

pub spec fn Fraction.plus_whole(self, whole: Int) -> Fraction {
  Fraction { top: @top + whole * @bottom, bottom: @bottom }
}

pub spec fn Fraction.times(self, factor: Int) -> Fraction {
  Fraction { top: @top * factor, bottom: @bottom }
}

pub spec fn Fraction.over(self, divisor: Int) -> Fraction {
  require divisor > 0

  Fraction { top: @top, bottom: @bottom * divisor }
}

// It's from `least / scale` to `most / scale`.
pub spec fn Fraction.is_between(self, least: Int, most: Int, scale: Int) -> Bool {
  least * @bottom <= @top * scale <= most * @bottom
}

pub spec fn Fraction.has_floor(self, floor: Int) -> Bool {
  floor * @bottom <= @top < (floor + 1) * @bottom
}

pub spec fn Fraction.has_ceiling(self, ceiling: Int) -> Bool {
  (ceiling - 1) * @bottom < @top <= ceiling * @bottom
}

pub spec fn Fraction.is_at_most(self, other: Fraction) -> Bool {
  opaque
  @top * other.bottom <= other.top * @bottom
}

pub proof fn bounds_multiply(a: Fraction, least: Int, most: Int, scale: Int, factor: Int) {
  require a.is_between(least, most, scale), factor >= 0
  claim a.times(factor).is_between(least * factor, most * factor, scale)
}

pub proof fn bounds_divide(a: Fraction, least: Int, most: Int, scale: Int, divisor: Int) {
  require a.is_between(least * divisor, most * divisor, scale), divisor > 0
  claim a.over(divisor).is_between(least, most, scale)
}

pub proof fn bounds_add_up(
  a: Fraction,
  a_least: Int,
  a_most: Int,
  b: Fraction,
  b_least: Int,
  b_most: Int,
  scale: Int,
) {
  require a.is_between(a_least, a_most, scale), b.is_between(b_least, b_most, scale)
  claim a.plus(b).is_between(a_least + b_least, a_most + b_most, scale)
}

pub proof fn scaled(area: Fraction, least: Int, most: Int, scale: Int) {
  require area.is_between(least, most, 1), scale > 0
  claim area.is_between(least * scale, most * scale, scale)
}

pub proof fn unscaled(area: Fraction, least: Int, most: Int, scale: Int, low: Int, high: Int) {
  require area.is_between(least, most, scale), scale > 0, low * scale <= least, most <= high * scale
  claim area.is_between(low, high, 1)
}
