import test_tabs { css, open_tab }
import ./steps { go_to, measure_again, pick }

with test_tabs

test "a first visit shows the bracket's requirements, and how each stands" {
  tab = open_tab("/")
  expect tab.texts(css(".summary hgroup > *"))
    == ["Fan case sensor bracket", "FB-4471 · Rev C · S/N 0001"]
  expect tab.texts(css(".tally dt")) == ["Pass", "Too close to call", "Fail", "Not measured"]
  expect tab.texts(css(".tally dd")) == ["15", "2", "2", "2"]
  expect tab.texts(css(".requirements .standing"))[..4]
    == ["Pass", "Too close to call", "Fail", "Pass"]
  expect tab.texts(css(".requirements .callout")) == [
    "120.000 ±0.200 mm",
    "6.000 ±0.100 mm",
    "6X Ø6.600 +0.200/−0.000 mm Ø0.200 M",
    "Ø22.000 +0.050/−0.000 mm Ø0.100",
    "2X R10.000 ±0.500 mm",
    "90.00 ±0.50 degrees",
    "1.60 µm max",
    "Drawing note",
  ]
}

test "every screen fits a phone" {
  tab = open_tab("/")
  tab.resize(360, 740)
  pick(tab, "Bolt holes")
  for screen in Screen.all {
    go_to(tab, screen.label)
    expect not tab.overflows_horizontally(css("html"))
  }
}

test "closed attempts fit a phone, however long their remarks" {
  tab = open_tab("/")
  tab.resize(360, 740)
  pick(tab, "Bolt holes")
  measure_again(tab, "Hole 4", "Rechecked", remark: "x".repeat(200))
  for screen in ["Measure", "Report"] {
    go_to(tab, screen)
    expect tab.count(css(".attempt")) == 1 and not tab.overflows_horizontally(css("html"))
  }
}

test "random use never panics" {
  set_time_limit(120s)
  open_tab("/").run_random_steps(150)
}
