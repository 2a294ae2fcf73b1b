const sizes = Span { low: 6.6, high: 6.8 }
const with_bonus = Zone { diameter: 0.2, modifier: :at_maximum_material }
const without_bonus = Zone { diameter: 0.2, modifier: :regardless_of_size }

fn bonus_for(zone: Zone, size: Amount) -> Bonus {
  zone.bonus(sizes, Measurement { value: size, uncertainty: 0.004 })
}

fn judged(zone: Zone, size: Amount, x: Amount, y: Amount) -> Verdict {
  zone.judge(bonus_for(zone, size), Offset { x, y }, 0.006)
}

expect bonus_for(with_bonus, 6.7) == Bonus { least: 0.096, earned: 0.1, most: 0.104 }
expect bonus_for(with_bonus, 6.6) == Bonus { least: 0, earned: 0, most: 0.004 }
expect bonus_for(with_bonus, 6.8) == Bonus { least: 0, earned: 0.2, most: 0.2 }

// Offsets of 0.075 and 0.1 make a position of exactly 0.25.
test "a larger hole may be further off, but only where the drawing allows" {
  expect judged(with_bonus, 6.7, 0.075, -0.1) == :passed
  expect judged(with_bonus, 6.62, 0.075, -0.1) == :failed
  expect judged(without_bonus, 6.7, 0.075, -0.1) == :failed
}

test "a hole outside its size limits keeps just the stated tolerance" {
  size: Amount = each(6.5, 6.599999, 6.800001, 7)
  expect judged(with_bonus, size, 0.075, 0.1) == :failed
  expect judged(with_bonus, size, 0.097, 0) == :passed
}

test "a hole that may be oversize can't pass on its bonus" {
  expect judged(with_bonus, 6.796, 0.075, 0.1) == :passed
  expect judged(with_bonus, 6.797, 0.075, 0.1) == :too_close
}

test "a size that's read just outside its limits can't save a position from failing" {
  expect judged(with_bonus, 6.8, 0.202999, 0) == :too_close
  expect judged(with_bonus, 6.8, 0.203, 0) == :failed
  expect judged(with_bonus, 6.800001, 0.102999, 0) == :too_close
  expect judged(with_bonus, 6.800001, 0.103, 0) == :failed
}

test "both gauges' uncertainties count, to the last decimal place" {
  expect judged(with_bonus, 6.66, 0.075, 0.1) == :passed
  expect judged(with_bonus, 6.659999, 0.075, 0.1) == :too_close
  expect judged(with_bonus, 6.640001, 0.075, 0.1) == :too_close
  expect judged(with_bonus, 6.64, 0.075, 0.1) == :failed
}

test "a position that's over by less than any decimal place doesn't pass" {
  expect judged(without_bonus, 6.7, 0.097, 0.000001) == :too_close
}

test "with a zone of zero, the smallest hole can't pass even at its true position" {
  zone = Zone { diameter: 0, modifier: :at_maximum_material }
  expect judged(zone, 6.6, 0, 0) == :too_close
  expect judged(zone, 6.7, 0, 0.04) == :passed
}

expect Offset { x: 0, y: 0 }.position() == 0
expect Offset { x: -0.03, y: 0.04 }.position() == 0.1
expect Offset { x: 0.1, y: 0.1 }.position() == 0.282843
expect Offset { x: 1_000_000, y: -1_000_000 }.position() == 2_828_427.124747
