import test_tabs { BrowserTab, css }
import ./steps {
  add_requirement, burrs, change_requirement, go_to, measure_again, measure_hole, open_example,
  pick, set_aside,
}

with test_tabs

fn conclusion(tab: BrowserTab) -> Text {
  go_to(tab, "Report")
  tab.texts(css(".conclusion div > *")).join(". ")
}

test "the report has a section for each failure, and keeps the other verdicts apart" {
  tab = open_example()
  expect conclusion(tab)
    == "The part doesn't conform. Of 21 results: 2 failed, 2 too close to call, 2 not measured, 15 clearly passed."
  expect tab.texts(css(".report h3"))
    == ["Failures (2)", "Too close to call (2)", "Not measured (2)", "Passes (15)", "Drawing"]
  expect tab.texts(css(".failure h4"))
    == ["Failure 1: Bolt holes, hole 4 of 6, size", "Failure 2: Bolt holes, hole 4 of 6, position"]
  facts = tab.texts(css(".evidence dd"))
  expect facts[1..5] == [
    "6.600 to 6.800 mm",
    "6.830 mm",
    "Bore gauge B-17 (±0.004 mm)",
    "0.030 mm over the upper limit.",
  ]
  expect facts[6..9] == ["Ø0.200 mm max", "Ø0.240 mm", "CMM C-02 (±0.006 mm)"]
  expect tab.texts(css(".group-too_close .subject"))
    == ["Base thickness", "Bolt holes, hole 3 of 6, position"]
  expect tab.texts(css(".group-open tbody button")) == ["3.6", "3.6"]
  expect tab.texts(css(".group-passed tbody button")).join(" ")
    == "1 3.1 3.1 3.2 3.2 3.3 3.5 3.5 4 4 5.1 5.2 6 7 8"
  expect tab.texts(css(".group-passed tbody tr > *"))[..5]
    == ["1", "Overall length", "119.800 to 120.200 mm", "120.060 mm", "Caliper K-31 (±0.030 mm)"]
}

test "the part conforms only once every result is a clear pass" {
  tab = open_example()
  pick(tab, "Bolt holes")
  measure_hole(tab, 3, "6.7", "0", "0")
  measure_hole(tab, 4, "6.7", "0", "0")
  expect conclusion(tab).starts_with("The inspection isn't finished.")
  tab.click("3.6 Bolt holes, hole 6 of 6, size")
  expect tab.is_focused("Hole 6: Diameter")
  measure_hole(tab, 6, "6.7", "0", "0")
  expect conclusion(tab)
    == "Conformance isn't shown. Of 21 results: 1 too close to call, 20 clearly passed."
  tab.click("2 Base thickness")
  tab.type("Place 1: Gauge", "CMM C-02 (±0.006 mm)")
  expect conclusion(tab) == "The part conforms. Of 21 results: 21 clearly passed."
  expect tab.count(css(".failure")) == 0
}

test "the report names the part as it was typed" {
  tab = open_example()
  for (label, typed) in [
    ("Part name", "Strut"), ("Part number", "S-9"), ("Revision", "D"), ("Serial number", "42"),
    ("Inspector", ""), ("Date", "2027-02-03"),
  ] {
    tab.type(label, typed)
  }

  go_to(tab, "Report")
  expect tab.texts(css(".identity dd")) == ["Strut", "S-9", "D", "42", "Not given", "2027-02-03"]
}

test "a long report draws every row" {
  tab = open_example()
  add_requirement(tab, "Slots", "137X 3 max")
  go_to(tab, "Report")
  expect tab.count(css(".group-open .subject")) == 139
}

test "each failure keeps its own follow-up, and none makes the part conform" {
  tab = open_example()
  go_to(tab, "Report")
  tab.type("Failure 1: Nonconformance no.", "NC-118")
  tab.type("Failure 1: Disposition", "Use as is")
  tab.type("Failure 2: Disposition", "Use as is")
  tab.type("Failure 2: Cause and action", "Worn drill bush")
  go_to(tab, "Gauges")
  expect conclusion(tab).starts_with("The part doesn't conform.")
  expect tab.value("Failure 1: Nonconformance no.") == "NC-118"
  expect tab.value("Failure 1: Disposition") == "use_as_is"
  expect tab.value("Failure 1: Cause and action") == ""
  expect tab.value("Failure 2: Cause and action") == "Worn drill bush"
}

test "every kind of failure has a section, and a follow-up stays with its own as others come" {
  tab = open_example()
  pick(tab, "Corner radii")
  tab.type("Place 2: Reading", "9.4")
  go_to(tab, "Report")
  tab.type("Failure 3: Nonconformance no.", "NC-7")
  go_to(tab, "Measure")
  pick(tab, "Sensor bore")
  tab.type("Hole 1: X offset", "0.063")
  pick(tab, burrs)
  tab.click("Place 1: Doesn't conform")
  tab.type("Place 1: Checked with", "Fingernail")
  change_requirement(tab, "Number", "80")
  go_to(tab, "Report")
  expect tab.texts(css(".failure header button"))
    == ["No. 3.4", "No. 3.4", "No. 4", "No. 5.2", "No. 80"]
  expect tab.texts(css(".failure h4"))[2..] == [
    "Failure 3: Sensor bore, position",
    "Failure 4: Corner radii, place 2 of 2",
    "Failure 5: Remove all burrs and sharp edges",
  ]
  expect tab.texts(css(".evidence dd")).chunks(5).map(facts => facts[..4].join(" | "))[2..] == [
    "Ø22.000 +0.050/−0.000 mm Ø0.100 | Ø0.100 mm max | Ø0.130 mm | CMM C-02 (±0.006 mm)",
    "2X R10.000 ±0.500 mm | 9.500 to 10.500 mm | 9.400 mm | CMM C-02 (±0.006 mm)",
    "Drawing note | As noted | Doesn't conform | Fingernail",
  ]
  expect List.filled_by(5, at => tab.value("Failure {at + 1}: Nonconformance no."))
    == ["", "", "", "NC-7", ""]
}

test "the report explains each close result, and each position's limit" {
  tab = open_example()
  go_to(tab, "Report")
  expect tab.texts(css(".group-too_close small"))[0]
    == "0.020 mm inside the upper limit, but the gauge is only good to ±0.030 mm."
  expect tab.texts(css(".group-passed small"))[3]
    == "0.060 mm inside the limit. The drawing allows this hole no bonus. Its offsets are X 0.012, Y −0.016."
}

test "on paper, a failure has its place on the drawing and its follow-up, and no fields" {
  tab = open_example()
  pick(tab, "Bolt holes")
  change_requirement(tab, "Sheet and zone", "1 B4")
  go_to(tab, "Report")
  tab.type("Failure 1: Nonconformance no.", "NC-118")
  tab.type("Failure 1: Disposition", "Scrap")
  tab.type("Failure 1: Cause and action", "Worn drill bush")
  tab.set_printing(true)
  expect tab.texts(css(".evidence dd"))[1] == "1 B4"
  expect tab.texts(css(".printed dd"))[..3] == ["NC-118", "Scrap", "Worn drill bush"]
  expect not tab.is_visible("Failure 1: Disposition")
}

test "earlier attempts follow the passes in the drawing's order, on paper too" {
  tab = open_example()
  pick(tab, "Corner radii")
  measure_again(tab, "Place 2", "Rechecked")
  measure_again(tab, "Place 1", "Rechecked")
  set_aside(tab, "Place 1", 1, "Wrong probe")
  pick(tab, "Base thickness")
  measure_again(tab, "Place 1", "Rechecked", remark: "Needs the CMM")
  expect not conclusion(tab).contains("reworked")
  tab.set_printing(each(false, true))
  expect tab.texts(css(".report h3"))[3..] == ["Passes (13)", "Earlier attempts", "Drawing"]
  expect tab.texts(css(".history header > *")) == [
    "Base thickness",
    "No. 2",
    "Corner radii, place 1 of 2",
    "No. 5.1",
    "Corner radii, place 2 of 2",
    "No. 5.2",
  ]
  expect tab.texts(css(".history :is(p, small, .verdict)"))[..10] == [
    "Attempt 1 · Rechecked on 2027-03-01",
    "Too close to call",
    "6.080 mm against 5.900 to 6.100 mm · Caliper K-31 (±0.030 mm)",
    "0.020 mm inside the upper limit, but the gauge is only good to ±0.030 mm.",
    "Remark: Needs the CMM",
    "Attempt 1 · Rechecked on 2027-03-01 · Set aside",
    "Pass",
    "10.120 mm against 9.500 to 10.500 mm · CMM C-02 (±0.006 mm)",
    "0.380 mm inside the upper limit.",
    "Reason for setting aside: Wrong probe",
  ]
}

test "the conclusion counts each reworked place once, even if its attempt is set aside" {
  tab = open_example()
  pick(tab, "Bolt holes")
  measure_again(tab, "Hole 4", "Reworked")
  measure_hole(tab, 4, "6.9", "0", "0")
  measure_again(tab, "Hole 4", "Reworked")
  measure_again(tab, "Hole 1", "Rechecked")
  expect conclusion(tab).ends_with(" 1 place was reworked.")
  go_to(tab, "Measure")
  measure_again(tab, "Hole 2", "Reworked")
  set_aside(tab, "Hole 2", 1, "Wrong hole")
  expect conclusion(tab).ends_with(" 2 places were reworked.")
}
