// Starting, keeping and deleting inspections in one tab.
import test_tabs { css, wait }
import ./steps { add_requirement, attach_picture, choose, go_to, open_example, pick, tally }

with test_tabs

test "a new inspection is empty on every screen, and doesn't conform" {
  tab = open_example()
  tab.click("New inspection")
  expect tab.is_focused("Part name") and tally(tab) == "0 0 0 0"
  go_to(tab, "Gauges")
  expect tab.is_visible("Add each gauge that you'll measure with.")
  go_to(tab, "Measure")
  expect tab.is_visible("There's nothing to measure yet.")
  go_to(tab, "Report")
  expect tab.is_visible("The inspection isn't finished")
}

test "each inspection keeps its own work through a reload" {
  tab = open_example()
  pick(tab, "Overall length")
  tab.type("Place 1: Reading", "121")
  tab.click("New inspection")
  tab.click("New inspection")
  tab.type("Part name", "Strut")
  add_requirement(tab, "Width", "2X 60 +-0.2")
  wait(1s)
  tab.reload()
  expect tally(tab) == "0 0 0 2"
  choose(tab, "Example bracket")
  expect tally(tab) == "14 2 3 2"
  tab.click("Inspections")
  expect tab.texts(css("[role=menuitemradio]")) == ["Strut", "Example bracket"]
}

test "an inspection is deleted only after a yes" {
  tab = open_example()
  tab.click("New inspection")
  choose(tab, "Delete this inspection…")
  tab.click("Cancel")
  expect tab.texts(css("h1")) == ["Untitled part"]
  choose(tab, "Delete this inspection…")
  tab.click("Delete")
  expect tab.texts(css("h1")) == ["Fan case sensor bracket"]
}

test "a damaged inspection doesn't vanish unmentioned" {
  tab = open_example()
  tab.store_file("inspections/damaged", "[".bytes)
  tab.reload()
  expect tab.is_visible("1 saved inspection couldn't be read.")
}

test "a new inspection doesn't have the last one's picture" {
  tab = open_example()
  tab.click("New inspection")
  attach_picture(tab)
  expect tab.count(css(".paper")) == 1
  tab.click("New inspection")
  expect tab.count(css(".paper")) == 0
}
