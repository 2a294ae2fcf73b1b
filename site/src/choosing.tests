// Which places get a gauge when it's chosen for one of them.
import json
import test_tabs { BrowserTab, css }
import ./rules/aspect { Side }
import ./rules/example
import ./rules/inspection { Definition, Inspection }
import ./steps {
  add_requirement, change_gauge, change_requirement, go_to, measure_hole, open_example, pick, tally,
  verdicts,
}

with test_tabs

const cmm = "CMM C-02 (±0.006 mm)"
const bore_gauge = "Bore gauge B-17 (±0.004 mm)"
const caliper = "Caliper K-31 (±0.030 mm)"

fn open_rib(callout: Str) -> BrowserTab {
  tab = open_example()
  add_requirement(tab, "Rib", callout)
  pick(tab, "Rib")
  tab
}

// The id of the gauge that each list shows. In the example, that's the gauge's serial number.
fn shown(tab: BrowserTab, places: Int, noun: Str = "Place", list: Str = "Gauge") -> List<Text> {
  List.filled_by(places, at => tab.value("{noun} {at + 1}: {list}"))
}

fn choose_by_keys(tab: BrowserTab, list: Str, keys: [Str]) {
  tab.focus(list)
  for key in keys { tab.press(key) }
  tab.press("tab")
}

test "the other places get the gauge that the keys end on, and not one that they pass over" {
  tab = open_rib("3X 3 ±0.1")
  tab.type("Place 1: Reading", each("", "3"))
  choose_by_keys(tab, "Place 1: Gauge", ["down", "down", "down"])
  expect shown(tab, 3) == ["K-31", "K-31", "K-31"]
  for at, reading in ["3", "3.09", "3.07"] { tab.type("Place {at + 1}: Reading", reading) }
  expect verdicts(tab) == ["Pass", "Too close to call", "Pass"]
}

test "a second pick replaces the first at the places that it filled in" {
  tab = open_rib("3X 3 ±0.1")
  tab.type("Place 1: Gauge", cmm)
  tab.type("Place 1: Gauge", caliper)
  expect shown(tab, 3) == ["K-31", "K-31", "K-31"]
}

test "a list that's left with no gauge showing fills in none" {
  tab = open_rib("3X 3 ±0.1")
  choose_by_keys(tab, "Place 1: Gauge", ["down", "up"])
  expect shown(tab, 3) == ["", "", ""]
}

test "coming back to change one place's gauge leaves the others alone" {
  tab = open_rib("3X 3 ±0.1")
  choose_by_keys(tab, "Place 1: Gauge", ["down", "down", "down"])
  tab.type("Place 1: Reading", "3.09")
  tab.type("Place 1: Gauge", cmm)
  expect verdicts(tab)[0] == "Pass" and shown(tab, 3) == ["C-02", "K-31", "K-31"]
}

test "a position gauge that's reached by keys goes to each hole's position, and to no diameter" {
  tab = open_example()
  tab.click("Add requirement")
  tab.click("Hole and position")
  tab.type("Description", "Dowel holes")
  tab.type("Size and tolerance", "2X 5 +0.1/-0")
  tab.type("Position tolerance Ø", "0.2")
  tab.click("Save")
  pick(tab, "Dowel holes")
  choose_by_keys(tab, "Hole 1: Position gauge", ["down", "down"])
  expect shown(tab, 2, noun: "Hole", list: "Position gauge") == ["B-17", "B-17"]
  expect shown(tab, 2, noun: "Hole") == ["", ""]
}

test "a list that still has the focus leaves alone what another tab enters meanwhile" {
  one = open_rib("4X 3 ±0.1")
  other = open_example()
  pick(other, "Rib")
  one.press_in("Place 1: Gauge", "down")
  other.type("Place 2: Reading", "3")
  other.type("Place 3: Gauge", bore_gauge)
  for key in ["down", "down", "down", "tab"] { one.press(key) }
  expect shown(one, 4) == ["K-31", "C-02", "B-17", "K-31"]
}

test "a look at another window isn't leaving the list" {
  tab = open_rib("3X 3 ±0.1")
  tab.press_in("Place 1: Gauge", "down")
  tab.fire_event("Place 1: Gauge", "blur")
  choose_by_keys(tab, "Place 1: Gauge", ["down", "down"])
  expect shown(tab, 3) == ["K-31", "K-31", "K-31"]
}

test "a gauge that was added for a place stays at the others when that place's is changed" {
  tab = open_rib("2X 3 ±0.1")
  change_requirement(tab, "Unit", "in")
  tab.click(css("#place-0 button"))
  tab.type("Name", "Tape")
  tab.type("Uncertainty ±", "0.05")
  tab.click("Save")
  tape = tab.value("Place 1: Gauge")
  choose_by_keys(tab, "Place 1: Gauge", ["up"])
  expect tape != "" and shown(tab, 2) == ["", tape]
}

test "once a gauge is removed, the next is filled in at the places that have no reading" {
  tab = open_rib("6X 3 ±0.1")
  tab.type("Place 1: Gauge", caliper)
  tab.type("Place 2: Reading", "3")
  go_to(tab, "Gauges")
  tab.click("Edit Caliper K-31")
  tab.click("Remove")
  tab.click("Remove it")
  go_to(tab, "Measure")
  tab.type("Place 1: Gauge", cmm)
  expect shown(tab, 6) == ["C-02", "", "C-02", "C-02", "C-02", "C-02"]
  expect tab.value("Place 2: Reading") == "3" and verdicts(tab)[1] == "Not measured"
}

test "once a requirement's unit is changed, a gauge in the new unit is filled in" {
  tab = open_rib("3X 3 ±0.5")
  tab.type("Place 1: Gauge", caliper)
  change_requirement(tab, "Unit", "degrees")
  tab.type("Place 1: Gauge", "Protractor P-05 (±0.10°)")
  expect shown(tab, 3) == ["P-05", "P-05", "P-05"]
}

test "once a position gauge's unit is changed, the next is filled in at the unmeasured holes" {
  tab = open_example()
  change_gauge(tab, "CMM C-02", "Measures in", "in")
  go_to(tab, "Measure")
  pick(tab, "Bolt holes")
  choose_by_keys(tab, "Hole 1: Position gauge", ["down", "down"])
  expect shown(tab, 6, noun: "Hole", list: "Position gauge") == ["K-31", "", "", "", "", "K-31"]
}

test "a reading that's typed where no gauge shows gets none back with the unit" {
  tab = open_rib("3X 3 ±0.5")
  tab.type("Place 1: Gauge", caliper)
  tab.type("Place 1: Reading", "3")
  expect tally(tab) == "16 2 2 4"
  change_requirement(tab, "Unit", "degrees")
  tab.type("Place 2: Reading", "3")
  change_requirement(tab, "Unit", "mm")
  expect shown(tab, 3) == ["K-31", "", "K-31"] and tab.value("Place 2: Reading") == "3"
  expect tally(tab) == "16 2 2 4"
  tab.type("Place 2: Gauge", caliper)
  expect tally(tab) == "17 2 2 3"
}

test "offsets that are typed while their gauge is in another unit don't get it back" {
  tab = open_example()
  pick(tab, "Bolt holes")
  change_gauge(tab, "CMM C-02", "Measures in", "in")
  go_to(tab, "Measure")
  measure_hole(tab, 6, "6.7", "0", "0")
  change_gauge(tab, "CMM C-02", "Measures in", "mm")
  go_to(tab, "Measure")
  expect verdicts(tab)[10..] == ["Pass", "Not measured"] and tally(tab) == "16 2 2 1"
  expect shown(tab, 6, noun: "Hole", list: "Position gauge")
    == ["C-02", "C-02", "C-02", "C-02", "C-02", ""]
}

test "a diameter that's typed while its gauge is in another unit doesn't get it back" {
  set_time_limit(120s)
  tab = open_example()
  change_gauge(tab, "Bore gauge B-17", "Measures in", "in")
  expect tally(tab) == "7 1 0 13"
  go_to(tab, "Measure")
  pick(tab, "Bolt holes")
  measure_hole(tab, 6, "6.7", "0", "0")
  change_gauge(tab, "Bore gauge B-17", "Measures in", "mm")
  go_to(tab, "Measure")
  expect tab.value("Hole 6: Gauge") == "" and tab.value("Hole 6: Position gauge") == "C-02"
  expect tally(tab) == "15 2 2 2"
  tab.type("Hole 6: Gauge", bore_gauge)
  expect tally(tab) == "17 2 2 0"
}

// What a list of the example's mm gauges offers, from the top.
const options: List<(Text, Text)> = [
  ("", "Choose a gauge…"),
  ("C-02", cmm),
  ("B-17", bore_gauge),
  ("K-31", caliper),
]

type Row = Int where 0 <= it <= 3
type Move = down | up | point(Row)
type Moves = List<Move> where 1 <= it.size <= 4
type HoleIndex = Int where 0 <= it <= 2
type Step = visit(HoleIndex, Side, Moves) | measure(HoleIndex, Side)
type Steps = List<Step> where 2 <= it.size <= 6

// One list, as the inspector sees it.
data Slot { row: Int = 0, has_reading: Bool = false }

table list_for(side: Side) -> Str {
  :size     => "Gauge"
  :position => "Position gauge"
}

// The holes come from storage, which is quicker than typing them into the form.
fn open_three_holes() -> BrowserTab {
  bracket = example.bracket()
  var holes = Inspection()
  holes.gauges = bracket.gauges
  holes.add(Definition {
    number: 1,
    title: "Holes",
    demand: bracket.requirements[2].demand,
    places: 3,
  })

  tab = open_example()
  tab.store_file("inspections/example", json.encode(holes).bytes)
  go_to(tab, "Measure")
  tab
}

// Makes the moves in a list and leaves it. Returns the row that it ends on, if it ever moved.
fn visit(tab: BrowserTab, list: Str, start: Int, moves: [Move]) -> Int? {
  var row = start, has_moved = false
  tab.focus(list)
  for move in moves {
    before = row
    match move {
      :down => {
        tab.press("down")
        row = min(row + 1, options.size - 1)
      }
      :up => {
        tab.press("up")
        row = max(row - 1, 0)
      }
      :point(to) => if to != row {
        tab.type(list, options[to].1)
        row = to
      }
    }

    has_moved = has_moved or row != before
  }

  tab.press("tab")
  if has_moved { row } else { none }
}

test "however a list is moved through, only the gauge that it's left on is filled in" (
  steps: Steps,
) {
  set_time_limit(120s)
  tab = open_three_holes()
  var model = [[Slot {}; 3]; 2]
  for step in steps {
    match step {
      :visit(hole, side, moves) => {
        edit slots = model[Int(side)]
        row = visit(tab, "Hole {hole + 1}: {list_for(side)}", slots[hole].row, moves) else continue
        for edit slot in slots {
          if slot.row == 0 and not slot.has_reading { slot.row = row }
        }

        slots[hole].row = row
      }
      :measure(hole, side) => {
        tab.type("Hole {hole + 1}: {if side == :size { "Diameter" } else { "Y offset" }}", "5")
        model[Int(side)][hole].has_reading = true
      }
    }

    for side in Side.all {
      expect shown(tab, 3, noun: "Hole", list: list_for(side))
        == model[Int(side)].map(slot => copy options[slot.row].0)
    }
  }
}
