// Setting aside an attempt that was measured wrongly.
import test_tabs { css }
import ./steps { kept, measure_again, measure_hole, open_example, pick, set_aside, tally, verdicts }

with test_tabs

test "an attempt is set aside only for a reason, is still shown, and can be taken back" {
  tab = open_example()
  pick(tab, "Bolt holes")
  measure_again(tab, "Hole 4", "Rechecked")
  measure_hole(tab, 4, "6.75", "0.03", "0.04")
  found = kept(tab)
  set_aside(tab, "Hole 4", 1, each("   ", "\u{a0}"))
  expect tab.is_visible("Say what was wrong with this measurement.") and tally(tab) == "15 2 2 2"
  tab.type("Reason", "Gauge wasn't zeroed")
  tab.click("Set it aside")
  expect tally(tab) == "17 2 0 2" and kept(tab) == found and found[0] == "Fail"
  expect tab.is_visible("Reason for setting aside: Gauge wasn't zeroed")
  expect tab.is_focused("Hole 4, attempt 1: Take back setting aside")
  tab.click("Hole 4, attempt 1: Take back setting aside")
  expect tally(tab) == "15 2 2 2"
  expect not tab.is_visible("Reason for setting aside: Gauge wasn't zeroed")
}

test "a hole earns no bonus while its size failure stands" {
  tab = open_example()
  pick(tab, "Bolt holes")
  tab.type("Hole 2: Diameter", "6.85")
  expect verdicts(tab)[2..4] == ["Fail", "Pass"] and tally(tab) == "14 2 3 2"
  measure_again(tab, "Hole 2", "Rechecked")
  expect verdicts(tab)[2..4] == ["Fail", "Not measured"] and tally(tab) == "13 2 3 3"
  measure_hole(tab, 2, "6.75", "0.072", "0.096")
  expect verdicts(tab)[2..4] == ["Fail", "Fail"] and tally(tab) == "13 2 4 2"
  expect tab.texts(css("#place-1 .headline strong")) == ["Position Ø0.240 mm, of Ø0.200 mm max"]
  set_aside(tab, "Hole 2", 1, "Chip in the bore")
  expect verdicts(tab)[2..4] == ["Pass", "Pass"] and tally(tab) == "15 2 2 2"
  expect tab.texts(css("#place-1 .headline strong")) == ["Position Ø0.240 mm, of Ø0.350 mm max"]
}

test "a failure outlasts any rechecks, and rework counts though its attempt is set aside" {
  tab = open_example()
  pick(tab, "Overall length")
  tab.type("Place 1: Reading", "120.5")
  for _ in 0..2 {
    expect verdicts(tab) == ["Fail"]
    measure_again(tab, "Place 1", "Rechecked")
    tab.type("Place 1: Reading", "120.1")
  }

  expect verdicts(tab) == ["Fail"] and tab.texts(css(".kept .verdict")) == ["Fail", "Pass"]
  expect tab.texts(css(".stands"))[0].starts_with("Attempt 1 failed, with 120.500 mm")
  measure_again(tab, "Place 1", "Reworked")
  expect verdicts(tab) == ["Not measured"] and tab.is_visible("Attempt 4 (current)")
  tab.type("Place 1: Reading", "120.19")
  expect verdicts(tab) == ["Too close to call"]
  set_aside(tab, "Place 1", 3, "Wrong face")
  expect verdicts(tab) == ["Too close to call"]
  expect tab.is_visible("Reason for setting aside: Wrong face")
}

test "one tab's reason doesn't replace another's" {
  (one, other) = (open_example(), open_example())
  for tab in [one, other] { pick(tab, "Bolt holes") }
  measure_again(one, "Hole 4", "Rechecked")
  one.click("Hole 4, attempt 1: Set aside")
  one.type("Reason", "Mine")
  set_aside(other, "Hole 4", 1, "Theirs")
  one.click("Set it aside")
  expect one.has_text(css(".alert"), "Another tab has changed this attempt.")
  expect other.is_visible("Reason for setting aside: Theirs")
}

test "an attempt is still set aside after another tab has typed in the current one" {
  (one, other) = (open_example(), open_example())
  for tab in [one, other] { pick(tab, "Bolt holes") }
  measure_again(one, "Hole 4", "Rechecked")
  one.click("Hole 4, attempt 1: Set aside")
  one.type("Reason", "Gauge wasn't zeroed")
  measure_hole(other, 4, "6.75", "0.03", "0.04")
  one.click("Set it aside")
  expect tally(one) == "17 2 0 2" and tally(other) == "17 2 0 2"
}
