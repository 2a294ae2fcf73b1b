import ./amount { Amount }
import ./example
import ./inspection { Inspection }
import ./limits { Span }

const holes = RequirementDraft {
  number: "3",
  title: "Holes",
  kind: :hole,
  places: "6",
  callout: "6X Ø6.6 +0.2/-0",
  zone: "Ø0.2",
}

fn advice_on(draft: RequirementDraft) -> Text {
  _ = draft.definition() catch mistake { return mistake.advice }
  "fine"
}

expect advice_on(holes) == "fine"
expect cut_count("3 max") == (none, "3 max")

test "each mistake in a requirement has its own advice" {
  expect advice_on(RequirementDraft { ..holes, number: each("", "0", "1.5") })
    .starts_with("The number")
  expect advice_on(RequirementDraft { ..holes, title: " " }).starts_with("Say what")
  expect advice_on(RequirementDraft { ..holes, places: each("0", "501", "six") })
    .starts_with("Places has")
  expect advice_on(RequirementDraft { ..holes, places: "5" }).starts_with("The callout says 6X")
  expect advice_on(RequirementDraft { ..holes, title: "8X holes" }).starts_with("The description")
  expect advice_on(RequirementDraft { ..holes, title: each("6X holes", "2 X 45° chamfers") })
    == "fine"
  expect advice_on(RequirementDraft { ..holes, callout: "6.6" }).starts_with("Write the size")
  expect advice_on(RequirementDraft { ..holes, callout: "6.6 min" }).starts_with("A hole needs")
  expect advice_on(RequirementDraft { ..holes, callout: "1 ±1" }).starts_with("A hole's smallest")
  expect advice_on(RequirementDraft { ..holes, unit: :degree }).starts_with("A hole is measured")
  expect advice_on(RequirementDraft { ..holes, zone: each("", "-1") }).starts_with("The position")
  expect advice_on(RequirementDraft { ..holes, zone: "0" }).starts_with("No hole can")
  expect advice_on(RequirementDraft { ..holes, zone: "0", allows_bonus: true }) == "fine"
}

test "saving a requirement's form untouched changes nothing" {
  var bracket = example.bracket()
  for requirement in example.bracket().requirements {
    bracket.revise(requirement.number, RequirementDraft.from(requirement).definition())
  }

  expect bracket == example.bracket()
}

type Length = Amount where 0 < it <= 500_000

test "a form for any hole is accepted, gives the numbers that were typed, and opens again as it was" (
  number: Number,
  places: Places,
  low: Length,
  spread: Length,
  diameter: Length,
  allows_bonus: Bool,
) {
  unit = each(Unit.millimeter, Unit.inch)
  draft = RequirementDraft {
    ..holes,
    number: "{number}",
    places: "{places}",
    unit,
    callout: "{places}X Ø{low} +{spread}/-0",
    zone: "{each("", "Ø", " Ø ")}{diameter}",
    allows_bonus,
  }

  zone = Zone {
    diameter,
    modifier: if allows_bonus { :at_maximum_material } else { :regardless_of_size },
  }

  hole = Hole { unit, sizes: Span { low, high: low + spread }, nominal: low, zone }
  definition = Definition { number, title: "Holes", demand: :hole(hole), places }
  expect draft.definition() == definition
  expect reopened(definition) == definition
}

fn reopened(definition: Definition) -> Definition {
  var inspection = Inspection()
  inspection.add(definition)
  RequirementDraft.from(inspection.requirements[0]).definition()
}

test "a dimension's form opens again as it was, in any unit" (unit: Unit) {
  tolerance = read_tolerance(each("R3 max", "-1.5 min", "0 to 0.000001", "Ø20 -0.007/-0.020"))
    else panic("it's a callout")
  definition = Definition {
    number: 1,
    title: "Size",
    demand: :dimension(Dimension { unit, tolerance }),
  }

  expect reopened(definition) == definition
}

test "a position tolerance is refused if there's more to it than a number" {
  expect advice_on(RequirementDraft {
    ..holes,
    zone: each("0.2 M", "0.2Ⓜ", "0,2", "1Ø2", "±0.1", "R0.1"),
  }).starts_with("The position")
}

test "saving a gauge's form untouched changes nothing" (unit: Unit, uncertainty: Uncertainty) {
  gauge = Gauge { name: "CMM", serial: "C-02", unit, uncertainty }
  expect GaugeDraft.from(gauge).gauge() == gauge
}
