import test_tabs { css }
import ./steps { change_gauge, change_requirement, go_to, open_example, pick, tally, verdicts }

with test_tabs

test "changing a gauge's uncertainty judges its readings again" {
  tab = open_example()
  go_to(tab, "Gauges")
  expect tab.is_visible("±0.030 mm")
  change_gauge(tab, "Caliper K-31", "Uncertainty ±", "0.02")
  expect tab.is_visible("±0.020 mm") and tally(tab) == "16 1 2 2"
}

test "a gauge needs a name, and an uncertainty above zero" {
  tab = open_example()
  go_to(tab, "Gauges")
  tab.click("Add gauge")
  tab.click("Save")
  expect tab.is_visible("Give the gauge a name.")
  tab.type("Name", "Micrometer")
  for typed in ["", "0", "-0.002", "fine"] {
    tab.type("Uncertainty ±", typed)
    tab.click("Save")
    expect tab.has_text(css(".alert"), "above zero")
  }

  tab.type("Uncertainty ±", "±0.002")
  tab.click("Save")
  expect tab.is_visible("±0.002 mm")
}

test "readings stop counting when their gauge is removed" {
  tab = open_example()
  go_to(tab, "Gauges")
  tab.click("Edit Caliper K-31")
  tab.click("Remove")
  tab.click("Remove it")
  expect tally(tab) == "14 1 2 4"
}

test "a unit with no gauge offers to add one, which is then chosen" {
  tab = open_example()
  pick(tab, "Overall length")
  change_requirement(tab, "Unit", "in")
  expect verdicts(tab) == ["Not measured"]
  tab.click("Add a gauge (in)")
  tab.type("Name", "Tape")
  tab.type("Uncertainty ±", "0.05")
  tab.click("Save")
  expect verdicts(tab) == ["Pass"]
}

test "a length gauge's form says which uncertainty a position needs" {
  tab = open_example()
  go_to(tab, "Gauges")
  tab.click("Add gauge")
  expect tab.has_text(css(".hint"), "twice the uncertainty of the hole's center")
  tab.type("Measures in", "degrees")
  expect tab.count(css(".hint")) == 0
}
