// What a new description does to the answers that were given to the old one.
import test_tabs { BrowserTab, css }
import ./steps {
  burrs, change_requirement, kept, measure_again, open_example, pick, question, tally,
}

with test_tabs

const old_answer = "That answer was given for the old description. Other answers, “Checked with” and closed attempts stay."

fn answers(tab: BrowserTab, places: Int) -> List<Text> {
  List.filled_by(places, at => tab.texts(css("#place-{at} [aria-pressed=true]")).join(""))
}

fn open_deburr(given: [Str]) -> BrowserTab {
  tab = open_example()
  tab.click("Add requirement")
  tab.click("Note")
  tab.type("Description", "3X Deburr")
  tab.click("Save")
  pick(tab, "3X Deburr")
  for at, answer in given {
    tab.type("Place {at + 1}: Checked with", "Visual")
    tab.click("Place {at + 1}: {answer}")
  }

  tab
}

test "a new description takes back each Conforms, after a yes, and no other answer" {
  set_time_limit(120s)
  tab = open_deburr(["Conforms", "Can't tell", "Doesn't conform"])
  change_requirement(tab, "Sheet and zone", "1 B4")
  expect tab.count(css("dialog")) == 0 and tally(tab) == "16 3 3 2"
  saved = tab.stored_file("inspections/example")
  change_requirement(tab, "Description", "3X Polish")
  expect question(tab) == ["Take back “Conforms” at 1 place?", old_answer]
  tab.click("Keep")
  expect tab.texts(css("#measuring")) == ["3X Deburr"] and tally(tab) == "16 3 3 2"
  expect saved is not none and tab.stored_file("inspections/example") == saved
  tab.click("Save")
  tab.click("Take back")
  expect answers(tab, 3) == ["", "Can't tell", "Doesn't conform"] and tally(tab) == "15 3 3 3"
  for place in 1..=3 { expect tab.value("Place {place}: Checked with") == "Visual" }
  change_requirement(tab, "Description", "3X Buff")
  expect tab.count(css("dialog")) == 0 and tab.texts(css("#measuring")) == ["3X Buff"]
}

test "a Conforms that's out of sight is taken back too" {
  tab = open_example()
  pick(tab, burrs)
  tab.click("Edit")
  tab.click("Dimension")
  tab.type("Size and tolerance", "1 ±0.1")
  tab.click("Save")
  change_requirement(tab, "Description", "Penetrant inspect, no cracks")
  expect question(tab) == ["Take back “Conforms” at 1 place?", old_answer]
  tab.click("Take back")
  tab.click("Edit")
  tab.click("Note")
  tab.click("Save")
  expect answers(tab, 1) == [""] and tally(tab) == "14 2 2 3"
}

test "spaces at either end are no change, and a closed attempt's Conforms isn't taken back" {
  tab = open_example()
  pick(tab, burrs)
  change_requirement(tab, "Description", each("  {burrs} ", "\u{a0}{burrs}\u{a0}"))
  expect tab.count(css("dialog")) == 0 and tally(tab) == "15 2 2 2"
  measure_again(tab, "Place 1", "Rechecked")
  change_requirement(tab, "Description", "Penetrant inspect, no cracks")
  expect tab.count(css("dialog")) == 0
  expect kept(tab) == ["Pass", "Answer: Conforms · Visual, 10× loupe"]
}

test "a place that's dropped is asked about apart, and a no to either question saves nothing" {
  set_time_limit(120s)
  tab = open_deburr(["Conforms", "Conforms", "Conforms"])
  change_requirement(tab, "Description", "2X Polish")
  expect question(tab)
    == ["Discard what's entered for 1 place?", "Places are dropped from the end."]
  tab.click("Discard")
  expect question(tab) == ["Take back “Conforms” at 2 places?", old_answer]
  tab.click("Keep")
  expect tally(tab) == "18 2 2 2"
  for button in ["Save", "Discard", "Take back"] { tab.click(button) }
  expect tally(tab) == "15 2 2 4"
}

test "a yes takes nothing back once another tab has answered meanwhile" {
  set_time_limit(120s)
  (one, other) = (open_deburr(["Conforms", "Can't tell"]), open_example())
  change_requirement(one, "Description", "3X Polish")
  pick(other, "3X Deburr")
  other.click("Place 2: Conforms")
  one.click("Take back")
  expect tally(one) == "17 2 2 3"
  one.click("Save")
  expect question(one) == ["Take back “Conforms” at 2 places?", old_answer]
}
