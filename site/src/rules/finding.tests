import ./limits { Span }
import ./position { Modifier, Zone }

const measured = Feature {
  size: "6.7",
  size_gauge: "metric",
  offset_x: "0.075",
  offset_y: "0.1",
  position_gauge: "metric",
}

fn outcomes(demand: Demand, feature: Feature) -> List<Text> {
  var gauges = Gauges()
  gauges["metric"] = Gauge { name: "CMM", unit: :millimeter, uncertainty: 0.005 }
  gauges["inch"] = Gauge { name: "Pins", unit: :inch, uncertainty: 0.0001 }
  checks(demand, feature, gauges).map(check => {
    if check.finding is :missing(gap) {
      "needs {gap.name}"
    } else {
      "{check.finding.verdict().name}"
    }
  })
}

fn of_hole(feature: Feature, modifier: Modifier = :at_maximum_material) -> List<Text> {
  zone = Zone { diameter: 0.2, modifier }
  outcomes(:hole(Hole { unit: :millimeter, sizes: Span { low: 6.6, high: 6.8 }, zone }), feature)
}

expect of_hole(measured) == ["passed", "passed"]
expect of_hole(Feature { ..measured, size: "6.81" }) == ["failed", "failed"]

test "a hole isn't judged until it has its readings and its gauges" {
  expect of_hole(Feature {}) == ["needs reading", "needs reading"]
  expect of_hole(Feature { ..measured, offset_y: " " }) == ["passed", "needs reading"]
  expect of_hole(Feature { ..measured, offset_x: "0,07" }) == ["passed", "needs unreadable"]
  expect of_hole(Feature { ..measured, position_gauge: "" }) == ["passed", "needs gauge"]
}

test "a gauge that has gone, or is in another unit, doesn't count" {
  feature = Feature { ..measured, size_gauge: each("inch", "gone") }
  expect of_hole(feature) == ["needs gauge", "needs hole_size"]
}

test "a position waits for the hole's size only if that can earn a bonus" {
  unsized = Feature { ..measured, size: "" }
  expect of_hole(unsized) == ["needs reading", "needs hole_size"]
  expect of_hole(unsized, modifier: :regardless_of_size) == ["needs reading", "failed"]
}

test "a note needs an answer, and how it was checked" {
  expect outcomes(:note, Feature { method: "Visual" }) == ["needs answer"]
  expect outcomes(:note, Feature { answer: :conforms }) == ["needs method"]
  verdicts = Answer.all.flat_map(answer => outcomes(:note, Feature { answer, method: "Visual" }))
  expect verdicts == ["passed", "too_close", "failed"]
}
