import ./example

const holes = RequirementDraft {
  number: "3",
  title: "Holes",
  kind: :hole,
  places: "6",
  callout: "6X Ø6.6 +0.2/-0",
  zone: "Ø0.2",
}

fn advice_on(draft: RequirementDraft) -> Text {
  _ = draft.definition() catch mistake { return mistake.advice }
  "fine"
}

expect advice_on(holes) == "fine"
expect cut_count("3 max") == (none, "3 max")

test "each mistake in a requirement has its own advice" {
  expect advice_on(RequirementDraft { ..holes, number: each("", "0", "1.5") })
    .starts_with("The number")
  expect advice_on(RequirementDraft { ..holes, title: " " }).starts_with("Say what")
  expect advice_on(RequirementDraft { ..holes, places: each("0", "501") }).starts_with("Places has")
  expect advice_on(RequirementDraft { ..holes, places: "5" }).starts_with("The callout says 6X")
  expect advice_on(RequirementDraft { ..holes, callout: "6.6" }).starts_with("Write the size")
  expect advice_on(RequirementDraft { ..holes, callout: "6.6 min" }).starts_with("A hole needs")
  expect advice_on(RequirementDraft { ..holes, callout: "1 ±1" }).starts_with("A hole's smallest")
  expect advice_on(RequirementDraft { ..holes, unit: :degree }).starts_with("A hole is measured")
  expect advice_on(RequirementDraft { ..holes, zone: each("", "-1") }).starts_with("The position")
  expect advice_on(RequirementDraft { ..holes, zone: "0" }).starts_with("No hole can")
  expect advice_on(RequirementDraft { ..holes, zone: "0", allows_bonus: true }) == "fine"
}

test "saving a requirement's form untouched changes nothing" {
  var bracket = example.bracket()
  for requirement in example.bracket().requirements {
    bracket.revise(requirement.number, RequirementDraft.from(requirement).definition())
  }

  expect bracket == example.bracket()
}
