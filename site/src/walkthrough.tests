// The example in README.md, step by step. Change the two together.
import test_tabs { css, role, wait }
import ./steps { add_requirement, go_to, measure_hole, open_example, verdicts }

with test_tabs

const cmm = "CMM (±0.005 mm)"

test "a first inspection goes as README.md says" {
  set_time_limit(120s)
  tab = open_example()
  tab.click("New inspection")
  tab.type("Part name", "Sensor plate")
  add_requirement(tab, "Width", "25 +-0.1")
  tab.click("Add requirement")
  tab.click("Hole and position")
  tab.type("Description", "Mounting holes")
  tab.type("Size and tolerance", "2X 6.6 +0.2/-0")
  tab.type("Position tolerance Ø", "0.2")
  tab.click(role(:checkbox))
  tab.click("Save")

  // A person is slow enough for the notices of saving to go. Until then, they cover a button.
  wait(10s)
  go_to(tab, "Gauges")
  tab.click("Add gauge")
  tab.type("Name", "CMM")
  tab.type("Uncertainty ±", "0.005")
  tab.click("Save")

  go_to(tab, "Measure")
  tab.type("Place 1: Gauge", cmm)
  tab.type("Place 1: Reading", "25.098")
  expect verdicts(tab) == ["Too close to call"]
  expect tab.is_visible("0.002 mm inside the upper limit, but the gauge is only good to ±0.005 mm.")

  tab.click("Next requirement")
  for list in ["Gauge", "Position gauge"] { tab.type("Hole 1: {list}", cmm) }
  measure_hole(tab, 1, "6.72", "0.075", "0.1")
  measure_hole(tab, 2, "6.83", "0.075", "0.1")
  expect verdicts(tab) == ["Pass", "Pass", "Fail", "Fail"]
  expect tab.texts(css(".headline strong"))
    == ["Position Ø0.250 mm, of Ø0.320 mm max", "Position Ø0.250 mm, of Ø0.200 mm max"]

  tab.click("See the report")
  expect tab.texts(css(".conclusion div > *")) == [
    "The part doesn't conform",
    "Of 5 results: 2 failed, 1 too close to call, 2 clearly passed.",
  ]
  expect tab.count(css(".failure")) == 2
}
