fn note(number: Number, places: Places = 1) -> Definition {
  Definition { number, title: "Deburr", demand: :note, places }
}

fn Inspection.numbers(self) -> List<Int> { @requirements.map(it => Int(it.number)) }
fn Inspection.sizes(self) -> List<Text> { @requirements[0].features.map(it => copy it.size) }

test "requirements stay in order, and a number can't be used twice" {
  var inspection = Inspection()
  inspection.add(note(7))
  inspection.add(note(2))
  expect inspection.add(note(7)) fails NumberTaken {}
  expect inspection.revise(2, note(7)) fails NumberTaken {}
  expect inspection.numbers() == [2, 7]
  inspection.revise(2, note(9))
  expect inspection.numbers() == [7, 9] and inspection.next_number() == 10
}

test "a place that's dropped and added again starts blank" {
  var inspection = Inspection()
  inspection.add(note(1, places: 2))
  inspection.enter(1, 0, :size("6.7"))
  inspection.enter(1, 1, :size("6.8"))
  inspection.revise(1, note(1))
  inspection.revise(1, note(4, places: 3))
  expect inspection.sizes() == ["6.7", "", ""]
}

test "a gauge is suggested only where nothing has been entered" {
  var inspection = Inspection()
  inspection.add(note(1, places: 3))
  inspection.enter(1, 1, :size("6.7"))
  inspection.choose_gauge(1, 0, :size, "pins")
  inspection.choose_gauge(1, 0, :size, "bore")
  expect inspection.requirements[0].features.map(it => copy it.size_gauge) == ["bore", "", "pins"]
}

test "a saved inspection reads back, unless it breaks a rule" {
  var inspection = Inspection()
  inspection.add(note(1))
  inspection.add(note(2))
  saved = json.encode(inspection)
  expect json.try_decode<Inspection>(saved) == some(inspection)
  expect json.try_decode<Inspection>(saved.replace(`"number":2`, `"number":1`)) is none
}
