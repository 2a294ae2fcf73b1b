// What becomes of changes that failed to save, with and without another tab.
import test_tabs { BrowserTab, css, wait }
import ./steps { go_to, kept, measure_again, open_example, pick, tally }

with test_tabs

fn is_warned(tab: BrowserTab) -> Bool { tab.has_text(css("main"), "isn't saving your work") }

fn has_notice(tab: BrowserTab) -> Bool { tab.has_text(css("body"), "Another tab has saved") }

fn menu(tab: BrowserTab) -> List<Text> {
  tab.click("Inspections")
  listed = tab.texts(css("[role=menuitemradio]"))
  tab.press("escape")
  listed
}

fn open_copy(tab: BrowserTab, number: Int) {
  tab.click("Inspections")
  tab.click(css("[role=menuitemradio] .badge", text: "Recovered copy {number}"))
}

fn fail_to_save_a_length(tab: BrowserTab) {
  tab.set_storage_full(true)
  pick(tab, "Overall length")
  tab.type("Place 1: Reading", "120.19")
  expect is_warned(tab) and tally(tab) == "14 3 2 2"
  tab.set_storage_full(false)
}

fn type_serial(tab: BrowserTab, serial: Str) {
  go_to(tab, "Requirements")
  tab.type("Serial number", serial)
}

test "after a failed save, another tab's failure stays, and this tab's version is kept apart" {
  set_time_limit(120s)
  (one, other) = (open_example(), open_example())
  fail_to_save_a_length(one)
  pick(other, "Flange angle")
  other.type("Place 1: Reading", "95")
  measure_again(other, "Place 1", "Rechecked")
  expect tally(other) == "14 2 3 2"
  type_serial(one, "0002")
  wait(1m)
  expect tally(one) == "14 2 3 2" and tally(other) == "14 2 3 2"
  expect has_notice(one) and not has_notice(other) and not is_warned(one)
  for tab in [one, other] {
    tab.reload()
    expect tally(tab) == "14 2 3 2" and tab.value("Serial number") == "0002"
    pick(tab, "Flange angle")
    expect kept(tab)[0] == "Fail"
    expect menu(tab)
      == ["Fan case sensor bracket FB-4471 · Rev C · S/N 0001 Recovered copy 1", "Example bracket"]
  }

  open_copy(one, 1)
  pick(one, "Overall length")
  expect one.value("Place 1: Reading") == "120.19" and tally(one) == "14 3 2 2"
  expect one.texts(css(".summary .badge")) == ["Recovered copy 1"]
}

test "in one tab alone, the next change makes good a failed save" {
  tab = open_example()
  fail_to_save_a_length(tab)
  type_serial(tab, "0002")
  expect not is_warned(tab) and not has_notice(tab)
  tab.reload()
  expect menu(tab) == ["Example bracket"] and tab.value("Serial number") == "0002"
  pick(tab, "Overall length")
  expect tab.value("Place 1: Reading") == "120.19" and tally(tab) == "14 3 2 2"
}
