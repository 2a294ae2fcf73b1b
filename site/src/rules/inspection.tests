import ./clearing { places_to_clear }
import ./demand { Hole }
import ./example
import ./feature { Followup }
import ./gauge { Gauge }

fn note(number: Number, places: Places = 1) -> Definition {
  Definition { number, title: "Deburr", demand: :note, places }
}

fn Inspection.numbers(self) -> List<Int> { @requirements.map(it => Int(it.number)) }
fn Inspection.sizes(self) -> List<Text> { @requirements[0].features.map(it => copy it.size) }

test "requirements stay in order, and a number can't be used twice" {
  var inspection = Inspection()
  inspection.add(note(7))
  inspection.add(note(2))
  expect inspection.add(note(7)) fails NumberTaken {}
  expect inspection.revise(2, note(7)) fails NumberTaken {}
  expect inspection.numbers() == [2, 7]
  inspection.revise(2, note(9))
  expect inspection.numbers() == [7, 9] and inspection.next_number() == 10
}

test "a place that's dropped and added again starts blank" {
  var inspection = Inspection()
  inspection.add(note(1, places: 2))
  inspection.enter(1, 0, :size("6.7"))
  inspection.enter(1, 1, :size("6.8"))
  inspection.revise(1, note(1))
  inspection.revise(1, note(4, places: 3))
  expect inspection.sizes() == ["6.7", "", ""]
}

test "a gauge is suggested only where nothing has been entered" {
  var inspection = Inspection()
  for name in ["pins", "bore"] {
    inspection.gauges[name] = Gauge { name, unit: :millimeter, uncertainty: 0.004 }
  }

  inspection.add(Definition {
    ..note(1, places: 3),
    demand: example.bracket().requirements[2].demand,
  })

  inspection.enter(1, 1, :size("6.7"))
  inspection.choose_gauge(1, 0, :size, "pins")
  inspection.choose_gauge(1, 0, :size, "bore")
  expect inspection.requirements[0].features.map(it => copy it.size_gauge) == ["bore", "", "pins"]
}

test "a saved inspection reads back, unless it breaks a rule" {
  var inspection = Inspection()
  inspection.add(note(1))
  inspection.add(note(2))
  saved = json.encode(inspection)
  expect json.try_decode<Inspection>(saved) == some(inspection)
  expect json.try_decode<Inspection>(saved.replace(`"number":2`, `"number":1`)) is none
}

test "any requirement, readings and gauges are saved exactly" (
  definition: Definition,
  entries: List<Entry>,
  gauges: Gauges,
) {
  var inspection = Inspection()
  inspection.gauges = gauges
  inspection.add(Definition { ..definition, places: min(definition.places, 3) })
  for entry in entries { inspection.enter(definition.number, 0, entry) }
  expect json.try_decode<Inspection>(json.encode(inspection)) == some(inspection)
}

// The proofs take each of these rules for granted, and a file doesn't come through the forms.
test "a file is refused if it has a number that no form would accept" {
  (sound, broken) = each(
    (`"uncertainty":0.006000`, `"uncertainty":0`),
    (`"uncertainty":0.006000`, `"uncertainty":-0.006`),
    (`"low":119.800000`, `"low":120.3`),
    (`"low":6.600000`, `"low":6.9`),
    (`"high":6.800000`, `"high":6.8000001`),
    (`"high":6.800000`, `"high":1000001`),
    (`"diameter":0.200000`, `"diameter":-0.2`),
    (`"number":1,`, `"number":0,`),
    (`"number":1,`, `"number":5,`),
    (`"features":[`, `"features":[],"unused":[`),
  )
  saved = json.encode(example.bracket())
  expect json.try_decode<Inspection>(saved.replace(sound, broken)) is none
}

test "clearing leaves a place its gauges and method, and touches nothing else" (
  entries: List<Entry>,
) {
  var bracket = example.bracket()
  for entry in entries { bracket.enter(3, 1, entry) }
  bracket.enter(3, 1, :method("Pins"))
  bracket.choose_gauge(3, 1, :size, "K-31")
  var expected = copy bracket
  bracket.clear(3)
  blank = Feature { size_gauge: "B-17", position_gauge: "C-02" }
  own = Feature { ..blank, size_gauge: "K-31", method: "Pins" }
  expected.requirements[2].features = [blank, own, blank, blank, blank, blank]
  expect bracket == expected and places_to_clear(bracket.requirements[2]) == 0
}

test "clearing a requirement that has gone changes nothing" {
  var bracket = example.bracket()
  bracket.clear(9)
  expect bracket == example.bracket()
}

test "any one entry is something to clear, except a method or a blank reading" {
  (entry, places) = each(
    (Entry.size("3,1"), 1),
    (Entry.offset_x("0"), 1),
    (Entry.offset_y("-"), 1),
    (Entry.answer(:unsure), 1),
    (Entry.followup(:size, Followup { record_number: "NC-12" }), 1),
    (Entry.followup(:size, Followup { disposition: :scrap }), 1),
    (Entry.followup(:position, Followup { remarks: "Worn drill" }), 1),
    (Entry.method("Visual"), 0),
    (Entry.size(" "), 0),
  )
  var inspection = Inspection()
  inspection.add(note(1, places: 3))
  inspection.enter(1, 2, entry)
  expect places_to_clear(inspection.requirements[0]) == places
}

type Which = first | second
type Field = size | offset_x | offset_y

// A step for two holes and two gauges, whose units may be millimeters or inches.
type Step =
  | type_in(place: Which, field: Field)
  | choose(place: Which, side: Side, gauge: Which)
  | holes_in_inches(Bool)
  | gauge_in_inches(Which, Bool)

fn length_unit(is_inch: Bool) -> Unit {
  if is_inch { :inch } else { :millimeter }
}

fn two_holes(unit: Unit) -> Definition {
  :hole(hole) = example.bracket().requirements[3].demand else panic("it's the sensor bore")
  Definition { ..note(1, places: 2), demand: :hole(Hole { ..hole, unit }) }
}

fn Inspection.shown_gauge(self, place: Which, side: Side) -> Text {
  id = @requirements[0].features[Int(place)].gauge(side)
  if @gauges.get(id)?.unit == @requirements[0].demand.unit() { id } else { "" }
}

test "a reading only ever has the gauge that showed as it was typed, or was then chosen there" (
  steps: List<Step>,
) {
  var inspection = Inspection(), rightful = Map<(Which, Side), Text>()
  for id in Which.all {
    inspection.gauges[id.name] = Gauge { name: id.name, unit: :millimeter, uncertainty: 0.004 }
  }

  inspection.add(two_holes(:millimeter))
  for side in Side.all { inspection.choose_gauge(1, 0, side, "first") }
  for step in steps {
    match step {
      :type_in(place, field) => {
        (side, entry) = match field {
          :size => (Side.size, Entry.size("22.02"))
          :offset_x => (Side.position, Entry.offset_x("0"))
          :offset_y => (Side.position, Entry.offset_y("0"))
        }

        rightful[(place, side)] = inspection.shown_gauge(place, side)
        inspection.enter(1, Int(place), entry)
      }
      :choose(place, side, gauge) => {
        inspection.choose_gauge(1, Int(place), side, gauge.name)
        if rightful.has((place, side)) { rightful[(place, side)] = gauge.name }
      }
      :holes_in_inches(is_inch) => inspection.revise(1, two_holes(length_unit(is_inch)))
      :gauge_in_inches(id, is_inch) => if edit inspection.gauges.get(id.name) is some(gauge) {
        gauge.unit = length_unit(is_inch)
      }
    }

    for (place, side), id in rightful {
      is_in_unit = inspection.gauges.get(id)?.unit == inspection.requirements[0].demand.unit()
      expect inspection.shown_gauge(place, side) == if is_in_unit { id } else { "" }
    }
  }
}
