// Readings below zero, for requirements with each kind of limits.
import json
import test_tabs { BrowserTab, css, wait }
import ./rules/example
import ./steps { add_requirement, go_to, measure_hole, open_example, pick, tally, verdicts }

with test_tabs

const reason = "This reading can't be negative. A signed reading needs both limits."

fn read_roughness(typed: Str) -> BrowserTab {
  tab = open_example()
  pick(tab, "Mounting face roughness")
  tab.type("Place 1: Reading", typed)
  tab
}

fn expect_refused(tab: BrowserTab, typed: Str) {
  expect verdicts(tab) == ["Not measured"] and tally(tab) == "14 2 2 3"
  expect tab.texts(css(".reason")) == [reason] and tab.count(css(".strip")) == 0
  expect tab.value("Place 1: Reading") == typed
  expect tab.attribute("Place 1: Reading", "aria-invalid") == "true"
}

test "a negative roughness is refused, however slight, and still is after a reload" {
  typed = each("-9", "−9", "-0.000001")
  tab = read_roughness(typed)
  expect_refused(tab, typed)
  wait(1s)
  tab.reload()
  pick(tab, "Mounting face roughness")
  expect_refused(tab, typed)
}

test "a negative roughness is refused before its gauge is chosen" {
  tab = read_roughness("-9")
  tab.type("Place 1: Gauge", "Choose a gauge…")
  expect_refused(tab, "-9")
}

test "an inspection that was saved with a negative roughness opens, and refuses it" {
  tab = open_example()
  tab.store_file("inspections/example", json.encode(example.bracket()).replace("1.12", "-9").bytes)
  tab.reload()
  pick(tab, "Mounting face roughness")
  expect_refused(tab, "-9")
}

test "a refused reading isn't measured in the CSV or on paper" {
  tab = read_roughness(each("-9", "-0.000001"))
  go_to(tab, "Report")
  tab.click("Download CSV")
  expect tab.downloads()[0].text().replace(`"`, "").lines()[20]
    == "7,1,Mounting face roughness,Not measured,–,–,–,{reason},1,Current,"
  tab.set_printing(true)
  expect tab.texts(css(".group-open .subject"))[2..] == ["Mounting face roughness"]
  expect tab.texts(css(".group-open small"))[2..] == [reason]
}

test "a part whose runout is read as negative doesn't conform" {
  tab = open_example()
  tab.click("New inspection")
  add_requirement(tab, "Runout", "0.05 max")
  pick(tab, "Runout")
  tab.click("Add a gauge (mm)")
  tab.type("Name", "Dial")
  tab.type("Uncertainty ±", "0.002")
  tab.click("Save")
  (typed, conclusion) =
    each(("0.03", "The part conforms"), ("-0.08", "The inspection isn't finished"))
  tab.type("Place 1: Reading", typed)
  go_to(tab, "Report")
  expect tab.texts(css(".conclusion strong")) == [conclusion]
}

test "a roughness of zero passes, with or without a sign" {
  tab = read_roughness(each("0", "-0", "-0.000"))
  expect verdicts(tab) == ["Pass"] and tally(tab) == "15 2 2 2"
  expect tab.count(css("[aria-invalid=true]")) == 0
}

test "any other limits judge a negative reading" {
  (callout, typed, verdict) = each(
    ("0 max", "-0.2", "Pass"),
    ("-0.1 max", "-0.2", "Pass"),
    ("-0.05 to 0.05", "-0.08", "Fail"),
    ("5 min", "-6", "Fail"),
  )
  tab = open_example()
  add_requirement(tab, "Step", callout)
  pick(tab, "Step")
  tab.type("Place 1: Gauge", "CMM C-02 (±0.006 mm)")
  tab.type("Place 1: Reading", typed)
  expect verdicts(tab) == [verdict] and tab.count(css("[aria-invalid=true]")) == 0
}

test "a hole's negative readings are judged" {
  tab = open_example()
  pick(tab, "Sensor bore")
  measure_hole(tab, 1, "-22", "-0.01", "-0.01")
  expect verdicts(tab) == ["Fail", "Pass"] and tab.count(css("[aria-invalid=true]")) == 0
}
