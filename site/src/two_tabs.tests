// What two tabs see of each other, and how a form or a question stands up to the other's changes.
import test_tabs { BrowserTab, css, wait }
import ./steps {
  add_requirement, attach_picture, change_gauge, change_requirement, choose, go_to, measure_hole,
  open_example, pick, tally,
}

with test_tabs

test "two tabs see each other's readings, and can't both take a number" {
  (one, other) = (open_example(), open_example())
  other.click("Add requirement")
  add_requirement(one, "Width", "60 +-0.2")
  other.type("Description", "Height")
  other.type("Size and tolerance", "50 +-0.2")
  other.click("Save")
  expect other.is_visible("There's already a requirement 9.")
  other.click("Cancel")
  pick(one, "Corner radii")
  pick(other, "Corner radii")
  one.type("Place 1: Reading", "11")
  other.type("Place 2: Reading", "9")
  expect tally(one) == "13 2 4 3" and tally(other) == "13 2 4 3"
}

test "a yes about an inspection that another tab has deleted doesn't change the example" {
  one = open_example()
  one.click("New inspection")
  add_requirement(one, "Width", "2X 60 +-0.2")
  pick(one, "Width")
  one.type("Place 2: Reading", "60")
  one.click("Edit")
  one.type("Places", "1")
  (ask, accept) = each(("Remove", "Remove it"), ("Save", "Discard"))
  one.click(ask)
  other = open_example()
  choose(other, "Delete this inspection…")
  other.click("Delete")
  wait(1s)
  one.click(accept)
  expect one.texts(css("h1")) == ["Fan case sensor bracket"] and tally(one) == "15 2 2 2"
}

test "a picture that's attached in one tab shows in the other" {
  (one, other) = (open_example(), open_example())
  attach_picture(one)
  wait(1s)
  expect other.attribute(css("img"), "alt") == "The part's drawing"
}

test "a yes to removing one requirement doesn't remove another that has taken its number" {
  (one, other) = (open_example(), open_example())
  pick(one, "Overall length")
  one.click("Edit")
  one.click("Remove")
  for (title, number) in [("Overall length", "20"), ("Bolt holes", "1")] {
    pick(other, title)
    change_requirement(other, "Number", number)
  }

  one.click("Remove it")
  expect tally(one) == "15 2 2 2"
}

// Each question that's asked before work is removed.
type Question = requirement | places | gauge | example

fn open_form_for(tab: BrowserTab, question: Question) {
  pick(tab, "Bolt holes")
  if question is :requirement | :places { tab.click("Edit") }
  if question == :places { tab.type("Places", "4") }
  if question == :gauge {
    go_to(tab, "Gauges")
    tab.click("Edit Bore gauge B-17")
  }
}

fn ask(tab: BrowserTab, question: Question) {
  match question {
    :requirement | :gauge => tab.click("Remove")
    :places => tab.click("Save")
    :example => choose(tab, "Reset the example…")
  }
}

table yes_to(question: Question) -> Str {
  :requirement or :gauge => "Remove it"
  :places                => "Discard"
  :example               => "Reset"
}

test "no yes counts once another tab has changed the inspection, and the next one does" {
  set_time_limit(120s)
  question = each(Question.all)
  (one, other) = (open_example(), open_example())
  open_form_for(one, question)
  ask(one, question)
  pick(other, "Bolt holes")
  measure_hole(other, 6, "6.7", "0", "0")
  one.click(yes_to(question))
  expect tally(one) == "17 2 2 0"
  expect one.is_visible("Nothing was removed, since another tab has just changed this inspection.")
  ask(one, question)
  one.click(yes_to(question))
  expect tally(one) != "17 2 2 0"
}

test "a form that was left open doesn't undo another tab's tighter tolerance" {
  (one, other) = (open_example(), open_example())
  for tab in [one, other] {
    pick(tab, "Overall length")
    tab.click("Edit")
  }

  other.type("Size and tolerance", "120 +-0.02")
  other.click("Save")
  one.type("Sheet and zone", "1 B4")
  one.click("Save")
  expect other.texts(css(".sheet .callout")) == ["120.000 ±0.020 mm"]
}

test "no form saves over a field that another tab has changed" {
  set_time_limit(120s)
  (screen, opener, field, typed) = each(
    ("Measure", "Edit", "Description", "Length"),
    ("Measure", "Edit", "Places", "2"),
    ("Measure", "Edit", "Unit", "in"),
    ("Gauges", "Edit Caliper K-31", "Gauge ID", "K-32"),
    ("Gauges", "Edit Caliper K-31", "Uncertainty ±", "0.3"),
  )
  (one, other) = (open_example(), open_example())
  for tab in [one, other] {
    go_to(tab, screen)
    tab.click(opener)
  }

  other.type(field, typed)
  other.click("Save")
  saved = other.stored_file("inspections/example")
  one.click("Save")
  expect saved is not none and other.stored_file("inspections/example") == saved
  expect one.has_text(css(".alert"), "Another tab has changed this")
}

test "a form still saves after another tab has typed a reading" {
  (one, other) = (open_example(), open_example())
  pick(one, "Overall length")
  one.click("Edit")
  one.type("Size and tolerance", "121 +-0.2")
  pick(other, "Overall length")
  other.type("Place 1: Reading", "121")
  one.click("Save")
  expect one.value("Place 1: Reading") == "121" and tally(one) == "15 2 2 2"
}

test "a gauge's form still saves after another tab has changed another gauge" {
  set_time_limit(120s)
  (one, other) = (open_example(), open_example())
  for tab in [one, other] { go_to(tab, "Gauges") }
  one.click("Edit Caliper K-31")
  one.type("Uncertainty ±", "0.02")
  change_gauge(other, "Protractor P-05", "Uncertainty ±", "0.4")
  one.click("Save")
  expect one.count(css("dialog")) == 0
  for tab in [one, other] {
    go_to(tab, "Requirements")
    standings = tab.texts(css(".requirements .standing"))
    expect standings[1] == "Pass" and standings[5] == "Too close to call"
  }
}
