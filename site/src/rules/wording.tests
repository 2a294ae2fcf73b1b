import ./amount { Unit }
import ./demand { Hole }
import ./example
import ./gauge { Gauge }
import ./limits { Span }
import ./position { Offset, Zone }
import ./report { outcomes_at }

// The findings for a bolt hole: Ø6.6 to 6.8 by a gauge of ±0.004, and Ø0.2 Ⓜ by one of ±0.006.
fn bolt_hole(size: Str, x: Str = "0.075", y: Str = "0.1") -> List<Finding> {
  var bracket = example.bracket()
  bracket.enter(3, 0, :size(size))
  bracket.enter(3, 0, :offset_x(x))
  bracket.enter(3, 0, :offset_y(y))
  outcomes_at(bracket.requirements[2], 0, bracket.gauges).map(it => copy it.check.finding)
}

test "a size is described by its nearer limit" {
  expect reason(bolt_hole("6.65")[0]) == "0.050 mm inside the lower limit."
  expect reason(bolt_hole("6.59")[0]) == "0.010 mm under the lower limit."
  expect reason(bolt_hole("6.83")[0]) == "0.030 mm over the upper limit."
  expect reason(bolt_hole("6.8")[0])
    == "Exactly on the upper limit, but the gauge is only good to ±0.004 mm."
}

test "a position says what bonus it had" {
  expect reason(bolt_hole("6.72")[1])
    == "0.070 mm inside the limit. The hole's size adds a bonus of 0.120 mm to the drawing's Ø0.200."
  expect reason(bolt_hole("6.6")[1])
    == "0.050 mm over the limit. The hole is at its minimum size, so it earns no bonus."
  expect reason(bolt_hole("6.81")[1])
    == "0.050 mm over the limit. The hole is outside its size limits, so it earns no bonus."
}

test "a position that's in doubt only through its size says so" {
  words = reason(bolt_hole("6.799")[1])
  expect words.starts_with(
    "0.149 mm inside the limit, but with these gauges a clear pass needs Ø0.194 mm or less."
  )
  expect words.ends_with("That size is too close to call, so a pass can't rely on it.")
}

test "a position is shown rounded up, and never across a figure that it's compared with" {
  expect measured(bolt_hole("6.7", x: "0.1", y: "0.001")[1]) == "Ø0.201 mm"
  expect measured(bolt_hole("6.68285", x: "0.1", y: "0.1")[1]) == "Ø0.28285 mm"
  expect allowed(bolt_hole("6.68285")[1]) == "Ø0.28285 mm max"
}

test "a position that's on its limit, or that waits for a size, says so" {
  expect reason(bolt_hole("6.65")[1])
    .starts_with("On the limit, but with these gauges a clear pass needs Ø0.240 mm or less.")
  expect reason(bolt_hole("")[1]).starts_with("Measure this hole's diameter first")
}

test "gauges that could never pass a position are called too coarse" {
  :position(found) = bolt_hole("6.65")[1] else panic("it's measured")
  coarse = PositionFinding { ..found, gauge: Gauge { ..found.gauge, uncertainty: 0.247 } }
  expect reason(:position(coarse)).contains("but these gauges are too coarse for any clear pass.")
}

expect bolt_hole("6.7").map(checked_with) == ["Bore gauge B-17 (±0.004 mm)", "CMM C-02 (±0.006 mm)"]

type Millionths = Int where 1 <= it <= 300_000
type Nudge = Int where -1500 <= it <= 1500

// The zone is drawn to end near the hole's position, since only there can rounding mislead.
test "any position is shown on its true side of the limit, and of a clear pass" (
  x: Millionths,
  y: Millionths,
  doubt: Millionths,
  nudge: Nudge,
) {
  (unit, uncertainty) = (each(Unit.millimeter, Unit.inch), Exact.units(doubt))
  offset = Offset { x: Exact.units(x), y: Exact.units(y) }
  diameter = max(offset.position() + Exact.units(nudge + each(0, doubt)), 0)
  hole = Hole {
    unit,
    sizes: Span { low: 1, high: 2 },
    zone: Zone { diameter, modifier: :regardless_of_size },
  }

  found = PositionFinding {
    hole,
    size: none,
    offset,
    gauge: Gauge { name: "CMM", unit, uncertainty },
  }

  shown = shown_position(found)
  expect (shown <= diameter) == (offset.position() <= diameter)
  expect (shown <= diameter - uncertainty) == (found.verdict() == :passed)
  expect shown - offset.position() < if unit == :inch { 0.0001 } else { 0.001 }
}

test "a position that fails for want of a bonus says if the hole's size is in doubt" {
  found = bolt_hole("6.801")
  expect found.map(it => it.verdict()) == [:too_close, :failed]
  expect reason(found[1])
    == "0.050 mm over the limit. The hole was read just outside its size limits, so it earns no bonus. That size is too close to call, so measure it again with a finer gauge."
}

test "a position's reason never says more of a hole's size than the size's own verdict does" (
  nudge: Nudge,
) {
  limit: Exact = each(6.6, 6.8)
  found = bolt_hole("{limit + Exact.units(nudge * 4)}")
  (size, words) = (found[0].verdict(), reason(found[1]))
  expect words.contains("is outside its size limits") == (size == :failed)
  if not words.contains("at its minimum size") {
    expect words.contains("That size is too close to call") == (size == :too_close)
  }
}
