import json
import ./example
import ./inspection { Definition, Inspection }
import ./report { outcomes_at }
import ./requirement { Requirement }

const before_attempts: [u8] = embed "golden/before_attempts.json"
const repair = Followup { record_number: "NC-12", disposition: :repair, remarks: "Worn drill" }

fn as_of_today(why: Why) -> Closing {
  Closing { why, date: time.Date.of(2027, 1, 8) else panic("it's a date") }
}

fn hole(bracket: Inspection, number: Int) -> Feature {
  bracket.requirements[2].features[number - 1]
}

test "an inspection from before there were attempts opens with none, and the same results" {
  opened = json.decode<Inspection>(before_attempts)
  expect opened == example.bracket()
  expect opened.requirements.all(it => it.features.all(feature => feature.attempts.is_empty()))
}

test "a new attempt has the gauges and no readings, and a follow-up only after a recheck" {
  (why, followup) = each((Why.reworked, Followup {}), (Why.rechecked, repair))
  var bracket = example.bracket()
  bracket.enter(3, 3, :followup(repair))
  bracket.enter(3, 3, :position_followup(repair))
  bracket.measure_again(3, 3, as_of_today(why))
  expect Feature { ..hole(bracket, 4), attempts: [] }
    == Feature { size_gauge: "B-17", position_gauge: "C-02", followup, position_followup: followup }
  expect hole(bracket, 4).attempts.map(it => it.results.map(kept => copy kept.followup))
    == [[repair, repair]]
}

test "a closed attempt has the findings that it showed, whatever is changed later" {
  var bracket = example.bracket()
  shown = outcomes_at(bracket.requirements[2], 3, bracket.gauges).map(it => copy it.finding)
  bracket.measure_again(3, 3, as_of_today(:reworked))
  bracket.enter(3, 3, :size("6.75"))
  bracket.remove_gauge("B-17")
  demand = bracket.requirements[3].demand
  bracket.revise(3, Definition { number: 3, title: "Bores", demand, places: 4 })
  expect hole(bracket, 4).attempts[0].results.map(it => copy it.finding) == shown
}

test "a place with no verdict has no attempt to close" {
  var bracket = example.bracket()
  bracket.enter(3, 5, :offset_x("0.01"))
  before = copy bracket
  bracket.measure_again(3, each(5, 6), as_of_today(:rechecked))
  expect bracket == before
}

test "a follow-up that a corrected reading has left behind isn't put down to a pass" {
  var bracket = example.bracket()
  bracket.enter(3, 0, :followup(repair))
  bracket.measure_again(3, 0, as_of_today(:rechecked))
  expect hole(bracket, 1).attempts[0].results[0].followup == Followup {}
}

test "a closed attempt is an entry, though the place is blank" {
  var bracket = example.bracket()
  bracket.measure_again(5, 1, as_of_today(:reworked))
  expect bracket.requirements[4].entered_beyond(1) == 1
}

test "any closed attempt is saved exactly" (attempt: Attempt) {
  requirement = example.bracket().requirements[0]
  saved = Requirement { ..requirement, features: [Feature { attempts: [attempt] }] }
  expect json.try_decode<Requirement>(json.encode(saved)) == some(saved)
}
