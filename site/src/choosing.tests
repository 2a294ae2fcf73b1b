// Which places get a gauge when it's chosen for one of them.
import test_tabs { BrowserTab, css }
import ./steps { add_requirement, open_example, pick, verdicts }

with test_tabs

const cmm = "CMM C-02 (±0.006 mm)"
const caliper = "Caliper K-31 (±0.030 mm)"

fn open_rib(callout: Str) -> BrowserTab {
  tab = open_example()
  add_requirement(tab, "Rib", callout)
  pick(tab, "Rib")
  tab
}

fn open_holes(callout: Str) -> BrowserTab {
  tab = open_example()
  tab.click("Add requirement")
  tab.click("Hole and position")
  tab.type("Description", "Dowel holes")
  tab.type("Size and tolerance", callout)
  tab.type("Position tolerance Ø", "0.2")
  tab.click("Save")
  pick(tab, "Dowel holes")
  tab
}

// The id of the gauge that each list shows. In the example, that's the gauge's serial number.
fn shown(tab: BrowserTab, places: Int, noun: Str = "Place", list: Str = "Gauge") -> List<Text> {
  List.filled_by(places, at => tab.value("{noun} {at + 1}: {list}"))
}

fn choose_by_keys(tab: BrowserTab, list: Str, keys: [Str]) {
  tab.focus(list)
  for key in keys { tab.press(key) }
  tab.press("tab")
}

test "the other places get the gauge that the keys end on, and not one that they pass over" {
  tab = open_rib("3X 3 ±0.1")
  tab.type("Place 1: Reading", each("", "3"))
  choose_by_keys(tab, "Place 1: Gauge", ["down", "down", "down"])
  expect shown(tab, 3) == ["K-31", "K-31", "K-31"]
  for at, reading in ["3", "3.09", "3.07"] { tab.type("Place {at + 1}: Reading", reading) }
  expect verdicts(tab) == ["Pass", "Too close to call", "Pass"]
}

test "a second pick replaces the first at the places that it filled in" {
  tab = open_rib("3X 3 ±0.1")
  tab.type("Place 1: Gauge", cmm)
  tab.type("Place 1: Gauge", caliper)
  expect shown(tab, 3) == ["K-31", "K-31", "K-31"]
}

test "a list that's left with no gauge showing fills in none" {
  tab = open_rib("3X 3 ±0.1")
  choose_by_keys(tab, "Place 1: Gauge", ["down", "up"])
  expect shown(tab, 3) == ["", "", ""]
}

test "coming back to change one place's gauge leaves the others alone" {
  tab = open_rib("3X 3 ±0.1")
  choose_by_keys(tab, "Place 1: Gauge", ["down", "down", "down"])
  tab.type("Place 1: Reading", "3.09")
  tab.type("Place 1: Gauge", cmm)
  expect verdicts(tab)[0] == "Pass" and shown(tab, 3) == ["C-02", "K-31", "K-31"]
}

test "a position gauge that's reached by keys goes to each hole's position, and to no diameter" {
  tab = open_holes("2X 5 +0.1/-0")
  choose_by_keys(tab, "Hole 1: Position gauge", ["down", "down"])
  expect shown(tab, 2, noun: "Hole", list: "Position gauge") == ["B-17", "B-17"]
  expect shown(tab, 2, noun: "Hole") == ["", ""]
}
