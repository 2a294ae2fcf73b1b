// Measuring a place again, and what its closed attempts then count for.
import test_tabs { BrowserTab, css, open_blank_tab, role }
import ./steps {
  burrs, change_gauge, change_requirement, go_to, go_to_first_failure, kept, measure_again,
  measure_hole, open_example, pick, readings, tally, verdicts,
}

with test_tabs

test "the question names the place, warns, and has no answer until one is chosen" {
  tab = open_example()
  pick(tab, "Bolt holes")
  expect not tab.is_visible("Hole 6: Measure again")
  tab.type("Hole 6: Diameter", "6.7")
  saved = tab.stored_file("inspections/example")
  tab.click("Hole 6: Measure again")
  expect tab.texts(css("dialog h2")) == ["Measure again: Bolt holes, hole 6 of 6"]
  expect tab.has_text(css("dialog"), "This can't be undone.")
  expect not tab.is_checked("Reworked") and not tab.is_checked("Rechecked")
  tab.click("Close this attempt")
  expect tab.is_visible("Say whether the part was reworked, or is only being rechecked.")
  tab.click("Reworked")
  tab.click("Cancel")
  expect saved is not none and tab.stored_file("inspections/example") == saved
  expect readings(tab, 6) == ["6.7", "", ""] and tally(tab) == "16 2 2 1"
  tab.click("Hole 6: Measure again")
  expect not tab.is_checked("Reworked")
}

test "a new attempt is blank, has its gauges, and takes the focus" {
  tab = open_example()
  pick(tab, "Bolt holes")
  measure_again(tab, "Hole 4", "Reworked")
  expect readings(tab, 4) == ["", "", ""] and tally(tab) == "15 2 0 4"
  expect tab.value("Hole 4: Gauge") == "B-17" and tab.value("Hole 4: Position gauge") == "C-02"
  expect tab.is_focused("Hole 4: Diameter") and tab.is_visible("Attempt 2 (current)")
}

test "a blank place whose failures stand can be measured again, and rework ends them" {
  tab = open_example()
  pick(tab, "Bolt holes")
  measure_again(tab, "Hole 4", "Rechecked")
  expect verdicts(tab)[6..8] == ["Fail", "Fail"] and tab.is_visible("8 of 12 results entered")
  measure_again(tab, "Hole 4", "Reworked")
  expect tab.is_visible("Attempt 3 (current)")
  expect verdicts(tab)[6..8] == ["Not measured", "Not measured"]
  expect not tab.is_visible("Hole 4: Measure again")
}

test "a recheck doesn't cure a failure, and its section says which attempt found what" {
  tab = open_example()
  go_to(tab, "Report")
  tab.type("Failure 1: Nonconformance no.", "NC-12")
  go_to_first_failure(tab)
  measure_again(tab, "Hole 4", "Rechecked")
  expect tally(tab) == "15 2 2 2"
  measure_hole(tab, 4, "6.75", "0.03", "0.04")
  expect tally(tab) == "15 2 2 2" and verdicts(tab)[6..8] == ["Fail", "Fail"]
  expect tab.texts(css(".requirements .standing"))[2] == "Fail"
  expect tab.texts(css("#place-3 .judgment > :not(.headline)")) == [
    "Attempt 1 failed, with 6.830 mm against 6.600 to 6.800 mm, and a recheck doesn't cure that.",
    "This attempt on its own: Pass. 0.050 mm inside the upper limit.",
    "Attempt 1 failed, with Ø0.240 mm against Ø0.200 mm max, and a recheck doesn't cure that.",
    "This attempt on its own: Pass. 0.100 mm inside the limit. The hole failed for size in an earlier attempt, so it earns no bonus.",
  ]
  go_to(tab, "Report")
  expect tab.count(css(".failure")) == 2 and tab.value("Failure 1: Nonconformance no.") == "NC-12"
  expect tab.texts(css(".failure:first-of-type .evidence dl > *"))[2..] == [
    "Allowed",
    "6.600 to 6.800 mm",
    "Found in attempt 1",
    "6.830 mm",
    "Checked with",
    "Bore gauge B-17 (±0.004 mm)",
    "Why it fails",
    "Attempt 1 failed, with 6.830 mm against 6.600 to 6.800 mm, and a recheck doesn't cure that. 0.030 mm over the upper limit.",
    "Attempt 2 (current)",
    "This attempt on its own: Pass. Found 6.750 mm against 6.600 to 6.800 mm, with Bore gauge B-17 (±0.004 mm). 0.050 mm inside the upper limit.",
  ]
}

test "a reworked note has no answer, and keeps how it's checked" {
  tab = open_example()
  pick(tab, burrs)
  tab.click("Place 1: Doesn't conform")
  measure_again(tab, "Place 1", "Reworked")
  expect tab.count(css("[aria-pressed=true]")) == 0 and verdicts(tab) == ["Not measured"]
  expect tab.value("Place 1: Checked with") == "Visual, 10× loupe"
  tab.click("Place 1: Conforms")
  expect verdicts(tab) == ["Pass"]
}

test "an Enter too many doesn't answer a note's new attempt" {
  tab = open_example()
  pick(tab, burrs)
  tab.click("Place 1: Measure again")
  tab.click("Reworked")
  tab.press_in("Remark", "enter")
  tab.press("enter")
  expect verdicts(tab) == ["Not measured"] and tab.is_focused(css(".current"))
}

test "an earlier pass counts for nothing, and its place isn't dropped without a yes" {
  tab = open_example()
  pick(tab, "Corner radii")
  measure_again(tab, "Place 2", "Reworked")
  expect verdicts(tab) == ["Pass", "Not measured"]
  tab.click("Edit")
  tab.type("Size and tolerance", "R10 ±0.5")
  tab.type("Places", "1")
  tab.click("Save")
  expect tab.is_visible("Discard what's entered for 1 place?")
  tab.click("Keep")
  tab.click("Cancel")
  expect tab.count(css(".feature")) == 2 and tab.is_visible("Attempt 2 (current)")
  expect kept(tab) == ["Pass", "9.940 mm against 9.500 to 10.500 mm · CMM C-02 (±0.006 mm)"]
}

test "a closed attempt shows the same, whatever becomes of its gauge and its requirement" {
  tab = open_example()
  pick(tab, "Base thickness")
  measure_again(tab, "Place 1", "Rechecked")
  expect tally(tab) == "15 1 2 3"
  tab.type("Place 1: Gauge", "CMM C-02 (±0.006 mm)")
  tab.type("Place 1: Reading", "6.078")
  expect verdicts(tab) == ["Pass"] and tally(tab) == "16 1 2 2"
  first: List<Text> = [
    "Too close to call",
    "6.080 mm against 5.900 to 6.100 mm · Caliper K-31 (±0.030 mm)",
  ]
  change_gauge(tab, "Caliper K-31", "Uncertainty ±", "0.01")
  go_to(tab, "Measure")
  expect kept(tab) == first
  go_to(tab, "Gauges")
  tab.click("Edit Caliper K-31")
  tab.click("Remove")
  tab.click("Remove it")
  go_to(tab, "Measure")
  expect kept(tab) == first
  change_requirement(tab, "Size and tolerance", "6 ±0.5")
  expect tab.texts(css(".sheet .callout")) == ["6.000 ±0.500 mm"] and kept(tab) == first
  change_requirement(tab, "Unit", "in")
  expect verdicts(tab) == ["Not measured"] and kept(tab) == first
}

// A test's clock starts on the morning of 2027-03-01 in UTC, which is the day before in Hawaii.
test "closed attempts show oldest first, with why they were closed and the inspector's own date" {
  tab = open_blank_tab()
  tab.set_time_zone("Pacific/Honolulu")
  tab.visit("/")
  pick(tab, "Overall length")
  measure_again(tab, "Place 1", "Rechecked", remark: "Second opinion")
  tab.type("Place 1: Reading", "120.5")
  measure_again(tab, "Place 1", "Reworked")
  expect tab.texts(css(".attempt > p, .heading p, .current")) == [
    "Attempt 1 · Rechecked on 2027-02-28",
    "Remark: Second opinion",
    "Attempt 2 · Reworked on 2027-02-28",
    "Attempt 3 (current)",
  ]
}

test "a follow-up that's written for a standing failure is kept when rework ends it" {
  tab = open_example()
  pick(tab, "Overall length")
  tab.type("Place 1: Reading", "120.5")
  measure_again(tab, "Place 1", "Rechecked")
  go_to(tab, "Report")
  tab.type("Failure 1: Nonconformance no.", "NC-9")
  tab.type("Failure 1: Cause and action", "Stop had slipped")
  tab.click(css(".failure header button", text: "No. 1"))
  measure_again(tab, "Place 1", "Reworked")
  expect kept(tab) == [
    "Fail",
    "120.500 mm against 119.800 to 120.200 mm · Caliper K-31 (±0.030 mm)",
    "Not measured",
    "(none) against 119.800 to 120.200 mm · Caliper K-31 (±0.030 mm)",
    "Nonconformance no. NC-9 · Disposition: Not decided · Cause and action: Stop had slipped",
  ]
  tab.type("Place 1: Reading", "120.5")
  go_to(tab, "Report")
  expect tab.value("Failure 1: Nonconformance no.") == ""
}

const kind_is_fixed =
  "This requirement has closed attempts, so it can't change between dimension, hole and note."

test "a note that has a closed attempt can't become a dimension" {
  tab = open_example()
  pick(tab, burrs)
  measure_again(tab, "Place 1", "Reworked")
  tab.click("Edit")
  tab.click("Dimension")
  tab.type("Size and tolerance", "1 ±0.1")
  tab.click("Save")
  expect tab.is_visible(kind_is_fixed)
  tab.click("Cancel")
  expect tab.texts(css(".sheet .callout")) == ["Drawing note"]
}

test "a change of kind is refused before asking to drop the places that have the attempts" {
  (one, other) = (open_example(), open_example())
  for tab in [one, other] { pick(tab, "Bolt holes") }
  one.click("Edit")
  one.click("Dimension")
  one.type("Places", "3")
  measure_again(other, "Hole 4", "Rechecked")
  one.click("Save")
  expect one.is_visible(kind_is_fixed) and tally(one) == "15 2 2 2"
}

type Meanwhile = closes_it | retypes_it | changes_its_limits | changes_its_gauge

test "an attempt that another tab has changed meanwhile isn't closed" {
  set_time_limit(120s)
  (one, other) = (open_example(), open_example())
  for tab in [one, other] { pick(tab, "Bolt holes") }
  one.click("Hole 4: Measure again")
  one.click("Reworked")
  match each(Meanwhile.all) {
    :closes_it => measure_again(other, "Hole 4", "Rechecked")
    :retypes_it => other.type("Hole 4: Diameter", "6.9")
    :changes_its_limits => change_requirement(other, "Position tolerance Ø", "0.1")
    :changes_its_gauge => change_gauge(other, "Bore gauge B-17", "Uncertainty ±", "0.05")
  }

  saved = other.stored_file("inspections/example")
  one.click("Close this attempt")
  expect one.has_text(css(".alert"), "Another tab has changed this place")
  expect saved is not none and other.stored_file("inspections/example") == saved
}

test "two tabs can each measure their own place again" {
  (one, other) = (open_example(), open_example())
  for tab in [one, other] { pick(tab, "Bolt holes") }
  one.click("Hole 4: Measure again")
  measure_again(other, "Hole 1", "Rechecked")
  one.click("Reworked")
  one.click("Close this attempt")
  expect tally(one) == "13 2 0 6" and tally(other) == "13 2 0 6"
}

fn advice(tab: BrowserTab) -> List<Text> { tab.texts(css("dialog .alert")) }

test "a recheck is refused until an offset has its gauge, and then its failure stands" {
  tab = open_example()
  pick(tab, "Sensor bore")
  tab.type("Hole 1: Position gauge", "Choose a gauge…")
  tab.type("Hole 1: X offset", "0.5")
  expect tally(tab) == "14 2 2 3"
  measure_again(tab, "Hole 1", "Rechecked")
  expect kept(tab).is_empty()
    and advice(tab) == [
      "The position has an entry, but no verdict of its own. It has to be completed or emptied before a recheck.",
    ]
  tab.click("Cancel")
  tab.type("Hole 1: Position gauge", "CMM C-02 (±0.006 mm)")
  expect tally(tab) == "14 2 3 2"
  measure_again(tab, "Hole 1", "Rechecked")
  measure_hole(tab, 1, "22.024", "0.012", "-0.016")
  expect tab.is_visible("Attempt 2 (current)") and tally(tab) == "14 2 3 2"
}

test "half a position hinders a recheck but not rework, and a blank one hinders neither" {
  tab = open_example()
  pick(tab, "Bolt holes")
  measure_hole(tab, 6, "6.7", "0.5", "")
  expect tally(tab) == "16 2 2 1"
  measure_again(tab, "Hole 6", "Rechecked")
  expect kept(tab).is_empty() and advice(tab)[0].starts_with("The position has an entry")
  tab.click(role(:radio, "Reworked"))
  expect advice(tab).is_empty()
  tab.click("Close this attempt")
  expect kept(tab)[3].contains("X 0.500, Y (none)")
  tab.type("Hole 6: Diameter", "6.7")
  measure_again(tab, "Hole 6", "Rechecked")
  expect tab.is_visible("Attempt 3 (current)") and tally(tab) == "15 2 2 2"
}

test "a refusal names both of a hole's results, if neither has a verdict of its own" {
  tab = open_example()
  pick(tab, "Bolt holes")
  measure_again(tab, "Hole 4", "Rechecked")
  measure_hole(tab, 4, "6,9", "0.5", "0")
  measure_again(tab, "Hole 4", "Rechecked")
  expect tab.count(css(".attempt")) == 1
  expect advice(tab)[0].starts_with("The size and the position have entries, but no verdicts")
}
