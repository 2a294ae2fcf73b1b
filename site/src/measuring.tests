import test_tabs { css }
import ./steps {
  burrs, change_requirement, go_to, go_to_first_failure, measure_hole, open_example, pick, tally,
  verdicts,
}

with test_tabs

test "six holes open six sections, each judged for size and position" {
  tab = open_example()
  pick(tab, "Bolt holes")
  expect tab.texts(css(".feature h3")) == List.filled_by(6, at => "Hole {at + 1} of 6")
  expect verdicts(tab).chunks(2).map(pair => pair.join(", ")) == [
    "Pass, Pass",
    "Pass, Pass",
    "Pass, Too close to call",
    "Fail, Fail",
    "Pass, Pass",
    "Not measured, Not measured",
  ]
  expect tab.texts(css(".headline strong")) == [
    "Position Ø0.250 mm, of Ø0.320 mm max",
    "Position Ø0.100 mm, of Ø0.280 mm max",
    "Position Ø0.247 mm, of Ø0.250 mm max",
    "Position Ø0.240 mm, of Ø0.200 mm max",
    "Position Ø0.078 mm, of Ø0.300 mm max",
  ]
  expect tab.is_visible("10 of 12 results entered")
}

test "a hole loses its bonus when it's measured oversize" {
  tab = open_example()
  pick(tab, "Bolt holes")
  measure_hole(tab, 6, "6.79", "0.09", "0.12")
  expect verdicts(tab)[10..] == ["Pass", "Pass"] and tally(tab) == "17 2 2 0"
  tab.type("Hole 6: Diameter", "6.81")
  expect verdicts(tab)[10..] == ["Fail", "Fail"] and tally(tab) == "15 2 4 0"
}

test "a finer gauge settles a close result" {
  tab = open_example()
  pick(tab, "Base thickness")
  expect verdicts(tab) == ["Too close to call"]
  expect tab.is_visible("0.020 mm inside the upper limit, but the gauge is only good to ±0.030 mm.")
  expect tab.count(css("option")) == 4
  tab.type("Place 1: Gauge", "CMM C-02 (±0.006 mm)")
  expect verdicts(tab) == ["Pass"]
  tab.type("Place 1: Gauge", "Choose a gauge…")
  expect verdicts(tab) == ["Not measured"] and tab.is_visible("Choose the gauge that was used.")
}

// The other tests of exactness run as native code, and not as the page's JavaScript. These squares
// are far too large for a float to tell apart.
test "the page judges a position exactly, to the last decimal place" {
  tab = open_example()
  pick(tab, "Sensor bore")
  change_requirement(tab, "Position tolerance Ø", "900000.006")
  measure_hole(tab, 1, "22.046", "450000", "0")
  expect verdicts(tab) == ["Pass", "Pass"]
  measure_hole(tab, 1, "22.046001", "450000", "0.000001")
  expect verdicts(tab) == ["Too close to call", "Too close to call"]
  measure_hole(tab, 1, "22.053999", "450000.005999", "0.000001")
  expect verdicts(tab) == ["Too close to call", "Too close to call"]
  measure_hole(tab, 1, "22.054", "450000.006", "0")
  expect verdicts(tab) == ["Fail", "Fail"]
}

test "a mistyped reading stays in its field, and takes away the earlier pass" {
  tab = open_example()
  pick(tab, "Overall length")
  tab.type("Place 1: Reading", "120,1")
  tab.click("Next requirement")
  expect tab.value("Place 1: Reading") == "6.08"
  pick(tab, "Overall length")
  expect tab.value("Place 1: Reading") == "120,1" and verdicts(tab) == ["Not measured"]
  expect tab.attribute("Place 1: Reading", "aria-invalid") == "true"
}

test "Enter goes from reading to reading, and then to the next requirement" {
  tab = open_example()
  pick(tab, "Corner radii")
  tab.press_in("Place 1: Reading", "enter")
  expect tab.is_focused("Place 2: Reading")
  tab.press("enter")
  expect tab.is_focused("Next requirement")
}

test "a note's answer can be changed, or taken back" {
  tab = open_example()
  pick(tab, burrs)
  tab.click("Place 1: Doesn't conform")
  expect verdicts(tab) == ["Fail"]
  tab.click("Place 1: Doesn't conform")
  expect verdicts(tab) == ["Not measured"]
}

test "a note that can't be told is too close to call, and waits to hear how it was checked" {
  tab = open_example()
  pick(tab, burrs)
  tab.click("Place 1: Can't tell")
  expect verdicts(tab) == ["Too close to call"]
  expect tab.is_visible("The check couldn't tell whether the part meets this note.")
  tab.type("Place 1: Checked with", " ")
  expect verdicts(tab) == ["Not measured"] and tab.is_visible("Say how this was checked.")
}

// The strip has 100 units for the 0.2 between the limits, and the target has 42 for a radius of
// 0.16.
test "a hole's size and position are drawn to scale" {
  tab = open_example()
  pick(tab, "Bolt holes")
  expect tab.attribute(css("#place-0 .strip .dot"), "cx") == "110"
  expect tab.attribute(css("#place-0 circle.bonus"), "r") == "42"
  expect tab.attribute(css("#place-0 circle.zone"), "r") == "26.3"
  expect tab.attribute(css("#place-0 .center"), "cx") == "19.7"
  expect tab.attribute(css("#place-0 .center"), "cy") == "26.3"
  expect tab.count(css("#place-3 circle.bonus")) == 0
}

test "a reading with one limit is drawn on the right side of it" {
  tab = open_example()
  pick(tab, "Mounting face roughness")
  tab.type("Place 1: Reading", "1.76")
  expect tab.attribute(css(".strip .dot"), "cx") == "175"
  expect tab.attribute(css(".strip [data-verdict=too_close]"), "x") == "137.5"
  expect tab.attribute(css(".strip [data-verdict=too_close]"), "width") == "25"
}

test "a reading that's under a minimum is drawn to the left of it" {
  tab = open_example()
  pick(tab, "Base thickness")
  change_requirement(tab, "Size and tolerance", "6.5 min")
  expect verdicts(tab) == ["Fail"] and tab.attribute(css(".strip .dot"), "cx") == "0"
  expect tab.attribute(css(".strip [data-verdict=passed]"), "x") == "50"
}

test "a reading that's typed after Enter replaces the one that was there" {
  tab = open_example()
  pick(tab, "Corner radii")
  tab.press_in("Place 1: Reading", "enter")
  for key in ["1", "1"] { tab.press(key) }
  expect tab.value("Place 2: Reading") == "11" and verdicts(tab) == ["Pass", "Fail"]
}

test "wherever the page puts the focus on a reading, the next key starts it afresh" {
  tab = open_example()
  go_to(tab, "Report")
  if each(true, false) {
    go_to_first_failure(tab)
  } else {
    tab.click("3.3 Bolt holes, hole 3 of 6, position")
  }

  var typed = List<Text>()
  for _ in 0..4 {
    tab.press("7")
    typed.push(tab.value(css("input:focus")))
    tab.press("enter")
  }

  expect typed == ["7", "7", "7", "7"]
}
