import test_tabs { css, role }
import ./steps {
  add_requirement, change_requirement, go_to, measure_hole, open_example, pick, tally, verdicts,
}

with test_tabs

test "a callout for six holes opens six sections, and one reading fills only its own" {
  tab = open_example()
  tab.click("Add requirement")
  tab.click("Hole and position")
  tab.type("Description", "Rivet holes")
  tab.type("Size and tolerance", "6X 3.2 +0.1/-0")
  expect tab.value("Places") == "6" and tab.value("Number") == "9"
  expect tab.is_visible("Limits: 3.200 to 3.300 mm")
  tab.type("Position tolerance Ø", "0.1")
  tab.click(role(:checkbox))
  tab.click("Save")
  pick(tab, "Rivet holes")
  expect tab.count(css(".feature")) == 6 and tally(tab) == "15 2 2 14"
  measure_hole(tab, 1, "3.28", "0.045", "0.06")
  expect tally(tab) == "15 2 2 14"
  tab.type("Hole 1: Gauge", "Bore gauge B-17 (±0.004 mm)")
  tab.type("Hole 1: Position gauge", "CMM C-02 (±0.006 mm)")
  expect tally(tab) == "17 2 2 12"
  expect tab.value("Hole 6: Gauge") == "B-17" and tab.value("Hole 6: Diameter") == ""
}

test "a mistake keeps the form open, and Cancel leaves no trace" {
  tab = open_example()
  add_requirement(tab, "Width", "60")
  expect tab.is_visible("Write the size with its tolerance, as in 25 ±0.1.")
  tab.type("Size and tolerance", "60 +-0.2")
  tab.type("Number", "3")
  tab.click("Save")
  expect tab.is_visible("There's already a requirement 3.")
  tab.click("Cancel")
  tab.click("Add requirement")
  expect tab.value("Description") == "" and tally(tab) == "15 2 2 2"
}

test "without the circled M, the same readings are judged with no bonus" {
  tab = open_example()
  pick(tab, "Bolt holes")
  tab.click("Edit")
  tab.click(role(:checkbox))
  tab.type("Number", "30")
  tab.click("Save")
  expect tab.texts(css(".sheet .balloon")) == ["30"]
  expect verdicts(tab)[..6] == ["Pass", "Fail", "Pass", "Pass", "Pass", "Fail"]
}

test "dropping measured places asks first" {
  tab = open_example()
  pick(tab, "Bolt holes")
  change_requirement(tab, "Places", "3")
  expect tab.is_visible("Discard what's entered for 2 places?")
  tab.click("Keep")
  expect tally(tab) == "15 2 2 2"
  tab.click("Save")
  tab.click("Discard")
  expect tab.count(css(".feature")) == 3 and tally(tab) == "13 2 0 0"
}

test "dropping a measured place asks first even if the number changes too, and a blank one doesn't" {
  tab = open_example()
  pick(tab, "Bolt holes")
  tab.click("Edit")
  tab.type("Number", "30")
  tab.type("Places", "4")
  tab.click("Save")
  expect tab.is_visible("Discard what's entered for 1 place?")
  tab.click("Keep")
  tab.type("Places", "5")
  tab.click("Save")
  expect tab.count(css(".feature")) == 5 and tally(tab) == "15 2 2 0"
}

test "removing a requirement takes its results with it" {
  tab = open_example()
  pick(tab, "Bolt holes")
  tab.click("Edit")
  tab.click("Remove")
  tab.click("Remove it")
  expect tally(tab) == "8 1 0 0"
  go_to(tab, "Requirements")
  expect tab.texts(css(".requirements .balloon")) == ["1", "2", "4", "5", "6", "7", "8"]
}

test "a hole's radius isn't taken for its diameter" {
  tab = open_example()
  tab.click("Add requirement")
  tab.click("Hole and position")
  tab.type("Description", "Dowel hole")
  tab.type("Size and tolerance", "R3.3 +0.1/-0")
  tab.type("Position tolerance Ø", "0.2")
  tab.click("Save")
  expect tally(tab) == "15 2 2 2"
  expect tab.is_visible("Give a hole's size as a diameter, and not as a radius.")
}

test "an angle isn't saved as a length" {
  tab = open_example()
  add_requirement(tab, "Bevel", "45° ±1°")
  expect tally(tab) == "15 2 2 2"
  expect tab.is_visible("The callout is in degrees, but Unit says mm.")
  tab.type("Unit", "degrees")
  tab.click("Save")
  expect tab.texts(css(".requirements .callout")).last() == "45.00 ±1.00 degrees"
}

test "a chamfer's length isn't taken for a count" {
  tab = open_example()
  tab.click("Add requirement")
  tab.type("Description", "Chamfer")
  tab.type("Size and tolerance", each("1 X 45° ±1°", "2x45° ±1°"))
  tab.type("Unit", "degrees")
  tab.click("Save")
  expect tally(tab) == "15 2 2 2" and tab.value("Places") == "1"
  expect tab.has_text(css(".alert"), "enter them as two requirements")
}

test "a note that's typed with its count opens that many sections" {
  tab = open_example()
  tab.click("Add requirement")
  tab.click("Note")
  tab.type("Description", "6X deburr holes")
  tab.click("Save")
  pick(tab, "6X deburr holes")
  expect tab.count(css(".feature")) == 6
}

test "dropping a place asks first if it has a follow-up, though its reading was cleared" {
  tab = open_example()
  pick(tab, "Corner radii")
  tab.type("Place 2: Reading", "9.4")
  go_to(tab, "Report")
  tab.type("Failure 3: Cause and action", "Wrong cutter")
  tab.click("No. 5.2")
  tab.type("Place 2: Reading", "")
  change_requirement(tab, "Places", "1")
  expect tab.is_visible("Discard what's entered for 1 place?")
}
