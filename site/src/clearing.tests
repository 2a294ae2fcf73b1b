// Clearing a requirement's readings in one go.
import test_tabs { BrowserTab, css, wait }
import ./steps {
  add_requirement, burrs, choose, go_to, go_to_first_failure, kept, measure_again, measure_hole,
  open_example, open_file, pick, question, readings, set_aside, spreadsheet_rows, tally,
}

with test_tabs

fn clear(tab: BrowserTab) {
  tab.click("Clear")
  tab.click("Clear them")
}

test "the question names the requirement, counts its places and warns, and a no changes nothing" {
  tab = open_example()
  pick(tab, "Bolt holes")
  tab.click("Clear")
  expect question(tab) == [
    "Clear requirement 3, Bolt holes?",
    "5 places have something to clear. This can't be undone.",
  ]
  if each(true, false) { tab.click("Keep") } else { tab.press("escape") }
  expect tally(tab) == "15 2 2 2" and readings(tab, 1) == ["6.720", "0.075", "-0.100"]
  expect tab.is_focused("Clear") and tab.stored_file("inspections/example") is none
}

test "cleared holes are blank, keep their gauges, and are ready to be typed again" {
  tab = open_example()
  pick(tab, "Bolt holes")
  tab.click("Clear")
  tab.click("Keep")
  clear(tab)
  for hole in 1..=6 {
    expect readings(tab, hole) == ["", "", ""]
    expect tab.value("Hole {hole}: Gauge") == "B-17"
    expect tab.value("Hole {hole}: Position gauge") == "C-02"
  }

  expect tab.is_focused("Hole 1: Diameter") and not tab.is_visible("Clear")
  expect tally(tab) == "8 1 0 12"
  rows = spreadsheet_rows(tab)[1..]
  expect tab.count(css(".failure")) == 0 and tab.is_visible("The inspection isn't finished")
  expect rows.size == 21
  expect rows.filter(row => row[0] == "3").map(row => copy row[3])
    == List.filled(12, "Not measured")
  go_to(tab, "Measure")
  measure_hole(tab, 1, "6.72", "0.075", "-0.1")
  expect tally(tab) == "10 1 0 10"
}

fn followup(tab: BrowserTab, failure: Int) -> List<Text> {
  ["Nonconformance no.", "Disposition", "Cause and action"].map(
    label => tab.value("Failure {failure}: {label}")
  )
}

fn plan_repair(tab: BrowserTab, failure: Int) {
  tab.type("Failure {failure}: Nonconformance no.", "NC-12")
  tab.type("Failure {failure}: Disposition", "Repair")
  tab.type("Failure {failure}: Cause and action", "Worn drill")
}

test "a cleared failure's follow-up doesn't come back with the next failure" {
  tab = open_example()
  go_to(tab, "Report")
  plan_repair(tab, each(1, 2))
  go_to_first_failure(tab)
  clear(tab)
  measure_hole(tab, 4, "6.83", "0.072", "0.096")
  expect tally(tab) == "8 1 2 10"
  go_to(tab, "Report")
  for failure in 1..=2 { expect followup(tab, failure) == ["", "undecided", ""] }
}

test "a cleared note keeps how it's checked, and an Enter too many doesn't answer it" {
  tab = open_example()
  pick(tab, burrs)
  tab.click("Clear")
  tab.press_in("Clear them", "enter")
  tab.press("enter")
  expect tab.count(css("[aria-pressed=true]")) == 0 and tab.is_focused(css(".fields [role=group]"))
  expect tab.value("Place 1: Checked with") == "Visual, 10× loupe"
  expect not tab.is_visible("Clear") and tally(tab) == "14 2 2 3"
  tab.press("tab")
  expect tab.is_focused("Place 1: Conforms")
  tab.click("Place 1: Conforms")
  expect tally(tab) == "15 2 2 2"
}

test "a gauge isn't something to clear, and a refused reading is" {
  tab = open_example()
  add_requirement(tab, "Rib", "3X 3 ±0.1")
  pick(tab, "Rib")
  expect not tab.is_visible("Clear") and tally(tab) == "15 2 2 5"
  tab.type("Place 1: Gauge", "CMM C-02 (±0.006 mm)")
  expect not tab.is_visible("Clear") and tally(tab) == "15 2 2 5"
  tab.type("Place 2: Reading", "3,1")
  tab.click("Clear")
  expect question(tab)[1] == "1 place has something to clear. This can't be undone."
  expect tally(tab) == "15 2 2 5"
  tab.click("Clear them")
  expect tab.value("Place 2: Reading") == "" and tab.is_focused("Place 1: Reading")
  for place in 1..=3 { expect tab.value("Place {place}: Gauge") == "C-02" }
  expect tally(tab) == "15 2 2 5"
}

fn balloon_spot(tab: BrowserTab) -> Text? {
  go_to(tab, "Requirements")
  tab.attribute(css(".paper button", text: "5"), "style")
}

type Later = at_once | after_a_reload | in_a_file

test "each cleared place keeps its own gauge, the requirement stays as it was, and that's saved" {
  tab = open_example()
  spot = balloon_spot(tab)
  pick(tab, "Corner radii")
  tab.type("Place 2: Gauge", "Caliper K-31 (±0.030 mm)")
  clear(tab)
  match each(Later.all) {
    :at_once => {}
    :after_a_reload => {
      wait(1s)
      tab.reload()
    }
    :in_a_file => {
      choose(tab, "Save to a file")
      choose(tab, "Reset the example…")
      tab.click("Reset")
      open_file(tab, tab.downloads()[0].body)
    }
  }

  expect spot is not none and balloon_spot(tab) == spot
  pick(tab, "Corner radii")
  expect tab.value("Place 1: Gauge") == "C-02" and tab.value("Place 2: Gauge") == "K-31"
  expect tab.texts(css(".sheet .callout")) == ["2X R10.000 ±0.500 mm"] and tally(tab) == "13 2 2 4"
}

test "a yes clears nothing once another tab has typed a reading, and the next one does" {
  (one, other) = (open_example(), open_example())
  for tab in [one, other] { pick(tab, "Bolt holes") }
  one.click("Clear")
  other.type("Hole 6: Diameter", "6.7")
  one.click("Clear them")
  expect tally(one) == "16 2 2 1" and tally(other) == "16 2 2 1"
  expect one.is_visible("Nothing was removed, since another tab has just changed this inspection.")
  clear(one)
  expect tally(one) == "8 1 0 12" and tally(other) == "8 1 0 12"
}

test "a yes clears nothing once another tab has cleared or removed the requirement" {
  (one, other) = (open_example(), open_example())
  for tab in [one, other] { pick(tab, "Bolt holes") }
  one.click("Clear")
  for button in each(["Clear", "Clear them"][..], ["Edit", "Remove", "Remove it"][..]) {
    other.click(button)
  }

  saved = other.stored_file("inspections/example")
  one.click("Clear them")
  expect saved is not none and other.stored_file("inspections/example") == saved
  expect one.count(css("dialog")) == 0 and tally(one) == tally(other)
}

test "closed attempts aren't cleared, the question says so, and their failures still stand" {
  tab = open_example()
  go_to(tab, "Report")
  plan_repair(tab, 1)
  go_to_first_failure(tab)
  measure_again(tab, "Hole 1", "Reworked")
  measure_again(tab, "Hole 4", "Rechecked")
  closed = kept(tab)
  tab.click("Clear")
  expect question(tab)[1]
    == "3 places have something to clear. This can't be undone. Closed attempts stay, and so does any failure that stands from one."
  tab.click("Clear them")
  expect closed.size == 9 and kept(tab) == closed and tab.is_focused("Hole 1: Diameter")
  expect tally(tab) == "8 1 2 10" and not tab.is_visible("Clear")
  measure_hole(tab, 4, "6.75", "0.03", "0.04")
  expect tally(tab) == "8 1 2 10"
  go_to(tab, "Report")
  expect followup(tab, 1) == ["NC-12", "repair", "Worn drill"]
  go_to(tab, "Measure")
  set_aside(tab, "Hole 4", 1, "Wrong datum")
  expect tally(tab) == "10 1 0 10"
}

test "a failure that stands keeps its follow-up, which isn't something to clear" {
  set_time_limit(120s)
  tab = open_example()
  pick(tab, "Bolt holes")
  tab.type("Hole 2: Diameter", "6.85")
  measure_again(tab, "Hole 2", "Rechecked")
  measure_hole(tab, 2, "6.75", "0.072", "0.096")
  expect tally(tab) == "13 2 4 2"
  go_to(tab, "Report")
  plan_repair(tab, 1)
  tab.type("Failure 2: Nonconformance no.", "NC-13")
  go_to(tab, "Measure")
  clear(tab)
  expect tally(tab) == "8 1 1 11" and not tab.is_visible("Clear")
  go_to(tab, "Report")
  expect followup(tab, 1) == ["NC-12", "repair", "Worn drill"]
  go_to(tab, "Measure")
  measure_hole(tab, 2, "6.75", "0.072", "0.096")
  expect tally(tab) == "8 1 2 10"
  go_to(tab, "Report")
  expect followup(tab, 1)[0] == "NC-12" and followup(tab, 2) == ["", "undecided", ""]
}

test "a position failure that stands keeps its follow-up, and the size's is cleared" {
  set_time_limit(120s)
  tab = open_example()
  pick(tab, "Bolt holes")
  tab.type("Hole 1: X offset", "0.5")
  measure_again(tab, "Hole 1", "Rechecked")
  measure_hole(tab, 1, "6.9", "0", "0")
  expect tally(tab) == "13 2 4 2"
  go_to(tab, "Report")
  tab.type("Failure 1: Nonconformance no.", "NC-20")
  tab.type("Failure 2: Nonconformance no.", "NC-21")
  go_to(tab, "Measure")
  clear(tab)
  expect tally(tab) == "8 1 1 11" and not tab.is_visible("Clear")
  tab.type("Hole 1: Diameter", "6.9")
  expect tally(tab) == "8 1 2 10"
  go_to(tab, "Report")
  expect tab.texts(css(".failure h4"))
    == ["Failure 1: Bolt holes, hole 1 of 6, size", "Failure 2: Bolt holes, hole 1 of 6, position"]
  expect followup(tab, 1)[0] == "" and followup(tab, 2)[0] == "NC-21"
}
