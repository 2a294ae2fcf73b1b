// Judges where a hole is. Its center has to lie in a round zone about its true position, and the
// tolerance is that zone's diameter.
import json { Json }
import ./amount { Amount, Exact }
import ./limits { Limits, Measurement, Span, Uncertainty }
import ./verdict { Verdict }

// At maximum material condition, which a drawing marks with Ⓜ, a larger hole earns a bonus.
pub type Modifier = regardless_of_size | at_maximum_material

pub type Diameter = Exact where 0 <= it <= 1_000_000

pub data Zone { diameter: Diameter, modifier: Modifier }
Zone is Json

// How far a hole's center is from its true position.
pub data Offset { x: Amount, y: Amount }

// The bonus rests on a measured size, so it's uncertain too. `earned` takes the size as it was
// read, and `least` and `most` allow for the size gauge's error.
pub data Bonus { least: Exact, earned: Exact, most: Exact }
  where 0 <= least <= earned and earned <= most and most <= 2_000_000

pub const no_bonus = Bonus { least: 0, earned: 0, most: 0 }

// The bonus that the drawing gives to a hole whose size is known exactly.
pub spec fn bonus_at(zone: Zone, sizes: Span, size: Exact) -> Exact {
  is_earned = zone.modifier == :at_maximum_material and sizes.low <= size <= sizes.high
  if is_earned { size - sizes.low } else { 0 }
}

// The smallest bonus among the sizes that the gauge can't tell from its reading.
pub spec fn least_bonus(zone: Zone, sizes: Span, size: Measurement) -> Exact {
  min(
    bonus_at(zone, sizes, size.value - size.uncertainty),
    bonus_at(zone, sizes, size.value + size.uncertainty),
  )
}

// The largest, unless the reading is outside the limits. Such a hole has no benefit of the doubt.
pub spec fn most_bonus(zone: Zone, sizes: Span, size: Measurement) -> Exact {
  if not (sizes.low <= size.value <= sizes.high) { return 0 }
  bonus_at(zone, sizes, min(size.value + size.uncertainty, sizes.high))
}

// Whether the center is within a zone of this diameter, or on its edge.
pub spec fn is_within(offset: Offset, diameter: Exact) -> Bool {
  (x, y, across) = (offset.x.units, offset.y.units, diameter.units)
  across >= 0 and 4 * (x * x + y * y) <= across * across
}

// Whether the center is outside a zone of this diameter, or on its edge.
pub spec fn is_beyond(offset: Offset, diameter: Exact) -> Bool {
  (x, y, across) = (offset.x.units, offset.y.units, diameter.units)
  4 * (x * x + y * y) >= across * across
}

pub fn Zone.bonus(self, sizes: Span, size: Measurement) -> Bonus {
  claim result.earned == bonus_at(self, sizes, size.value)
  claim result.least == least_bonus(self, sizes, size)
  claim result.most == most_bonus(self, sizes, size)
  claim if size.value < sizes.low or size.value > sizes.high { result == no_bonus }
  claim if @modifier == :regardless_of_size { result == no_bonus }

  // No more of the bonus is in doubt than the size gauge's uncertainty.
  claim result.most <= result.earned + size.uncertainty
  claim if sizes.low + size.uncertainty <= size.value <= sizes.high - size.uncertainty {
    result.least >= result.earned - size.uncertainty
  }

  // The hole has at least `least`, however the gauge errs within its uncertainty.
  claim every error: Amount {
    if -size.uncertainty <= error <= size.uncertainty {
      result.least <= bonus_at(self, sizes, size.value + error)
    }
  }

  if @modifier == :regardless_of_size { return no_bonus }
  if size.value < sizes.low or size.value > sizes.high { return no_bonus }
  earned = size.value - sizes.low

  // A size that's too close to call may really be outside its limits, and have earned nothing.
  is_surely_inside = Limits.between(sizes).judge(size) == :passed
  least = if is_surely_inside { earned - size.uncertainty } else { 0 }
  Bonus { least, earned, most: min(earned + size.uncertainty, sizes.high - sizes.low) }
}

fn squared(length: Exact) -> i128 { i128(length.units) * length.units }

// A hole's position is twice its distance from true. That's a square root, so verdicts compare its
// square, and round nothing.
fn Offset.position_squared(self) -> i128 { 4 * (squared(@x) + squared(@y)) }

pub fn Zone.judge(self, bonus: Bonus, offset: Offset, uncertainty: Uncertainty) -> Verdict {
  claim (result == :passed) == is_within(offset, @diameter + bonus.least - uncertainty)
  claim (result == :failed) == is_beyond(offset, @diameter + bonus.most + uncertainty)
  claim result != :open

  passes_to = @diameter + bonus.least - uncertainty
  fails_from = @diameter + bonus.most + uncertainty
  if passes_to >= 0 and offset.position_squared() <= squared(passes_to) { return :passed }
  if offset.position_squared() >= squared(fails_from) { return :failed }
  :too_close
}

// A hole that passes is in its zone, however both gauges err within their uncertainties.
pub proof fn a_misplaced_hole_never_passes(
  zone: Zone,
  sizes: Span,
  size: Measurement,
  offset: Offset,
  uncertainty: Uncertainty,
  size_error: Amount,
  position_error: Amount,
) {
  require -size.uncertainty <= size_error <= size.uncertainty
  require -uncertainty <= position_error <= uncertainty
  claim if zone.judge(zone.bonus(sizes, size), offset, uncertainty) == :passed {
    is_within(
      offset,
      zone.diameter + bonus_at(zone, sizes, size.value + size_error) - position_error,
    )
  }
}

// A hole that's read within its size limits fails for position only if it's outside its zone
// however both gauges err: the size gauge by up to its uncertainty, and the other by less than its
// own.
pub proof fn a_well_placed_hole_never_fails(
  zone: Zone,
  sizes: Span,
  size: Measurement,
  offset: Offset,
  uncertainty: Uncertainty,
  size_error: Amount,
  position_error: Amount,
) {
  require sizes.low <= size.value <= sizes.high
  require -size.uncertainty <= size_error <= size.uncertainty
  require -uncertainty < position_error < uncertainty

  spec allowed = zone.diameter + bonus_at(zone, sizes, size.value + size_error) - position_error
  claim if zone.judge(zone.bonus(sizes, size), offset, uncertainty) == :failed {
    not is_within(offset, allowed)
  }

  spec fails_from = zone.diameter + zone.bonus(sizes, size).most + uncertainty
  a_smaller_zone_is_missed_too(offset, allowed, fails_from)
}

proof fn a_smaller_zone_is_missed_too(offset: Offset, smaller: Exact, larger: Exact) {
  require smaller < larger
  claim if is_beyond(offset, larger) { not is_within(offset, smaller) }
}

// An oversize or undersize hole passes or fails for position by the drawing's own zone.
pub proof fn a_wrong_size_never_widens_the_zone(
  zone: Zone,
  sizes: Span,
  size: Measurement,
  offset: Offset,
  uncertainty: Uncertainty,
) {
  require size.value < sizes.low or size.value > sizes.high
  claim (zone.judge(zone.bonus(sizes, size), offset, uncertainty) == :passed)
    == is_within(offset, zone.diameter - uncertainty)
  claim (zone.judge(zone.bonus(sizes, size), offset, uncertainty) == :failed)
    == is_beyond(offset, zone.diameter + uncertainty)
}

// The position to show: the smallest zone that holds the center. It's rounded up at the last
// decimal place, so that it never looks better than it is.
pub fn Offset.position(self) -> Exact {
  claim is_within(self, result) and not is_within(self, result - 0.000001)

  var too_small: Exact = -0.000001, enough: Exact = 3_000_000
  while enough - too_small > 0.000001 {
    middle = too_small + (enough - too_small).div(2, :down)
    if @position_squared() <= squared(middle) { enough = middle } else { too_small = middle }
  }

  enough
}
