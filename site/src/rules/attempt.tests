import json
import ./clearing { places_to_clear }
import ./example
import ./feature { Entry }
import ./inspection { Definition, Inspection, KindIsFixed }
import ./report { outcomes_at }
import ./requirement { Requirement }
import ./revising { entered_beyond }
import ./verdict { Verdict }

const before_attempts: [u8] = embed "golden/before_attempts.json"
const repair = Followup { record_number: "NC-12", disposition: :repair, remarks: "Worn drill" }

fn as_of_today(why: Why) -> Closing {
  Closing { why, date: time.Date.of(2027, 1, 8) else panic("it's a date") }
}

fn hole(bracket: Inspection, number: Int) -> Feature {
  bracket.requirements[2].features[number - 1]
}

test "an inspection from before there were attempts opens with none, and the same results" {
  opened = json.decode<Inspection>(before_attempts)
  expect opened == example.bracket()
  expect opened.requirements.all(it => it.features.all(feature => feature.attempts.is_empty()))
}

test "a new attempt has the gauges and no readings, and a follow-up only after a recheck" {
  (why, followup) = each((Why.reworked, Followup {}), (Why.rechecked, repair))
  var bracket = example.bracket()
  bracket.enter(3, 3, :followup(:size, repair))
  bracket.enter(3, 3, :followup(:position, repair))
  bracket.measure_again(3, 3, as_of_today(why))
  expect Feature { ..hole(bracket, 4), attempts: [] }
    == Feature { size_gauge: "B-17", position_gauge: "C-02", followup, position_followup: followup }
  expect hole(bracket, 4).attempts.map(it => it.results.map(kept => copy kept.followup))
    == [[repair, repair]]
}

test "a closed attempt has the findings that it showed, whatever is changed later" {
  var bracket = example.bracket()
  shown = outcomes_at(bracket.requirements[2], 3, bracket.gauges).map(it => copy it.check.finding)
  bracket.measure_again(3, 3, as_of_today(:reworked))
  bracket.enter(3, 3, :size("6.75"))
  bracket.remove_gauge("B-17")
  demand = bracket.requirements[3].demand
  bracket.revise(3, Definition { number: 3, title: "Bores", demand, places: 4 })
  expect hole(bracket, 4).attempts[0].results.map(it => copy it.finding) == shown
}

test "a place with no verdict has no attempt to close" {
  var bracket = example.bracket()
  bracket.enter(3, 5, :offset_x("0.01"))
  before = copy bracket
  bracket.measure_again(3, each(5, 6), as_of_today(:rechecked))
  expect bracket == before
}

test "any entry with no verdict hinders a recheck, even beside a failure that stands" {
  (number, entry, expected) = each(
    (7, Entry.size("-1.1"), [Aspect.dimension][..]),
    (7, Entry.size("1,1"), [Aspect.dimension][..]),
    (7, Entry.size(" "), List<Aspect>()[..]),
    (7, Entry.offset_x("0.5"), List<Aspect>()[..]),
    (4, Entry.size("x"), [Aspect.size][..]),
    (4, Entry.offset_y("0"), [Aspect.position][..]),
    (8, Entry.answer(:unsure), [Aspect.note][..]),
  )
  var bracket = example.bracket()
  bracket.enter(number, 0, if number == 8 { :answer(:does_not_conform) } else { :size("99") })
  bracket.measure_again(number, 0, as_of_today(:rechecked))
  bracket.enter(number, 0, :method(""))
  bracket.enter(number, 0, entry)
  Requirement { demand, features, .. } = copy bracket.requirements[number - 1]
  why = each(Why.all)
  found = hindrances(demand, features[0], bracket.gauges, why)
  if why == :rechecked { expect found == expected } else { expect found.is_empty() }
  bracket.measure_again(number, 0, as_of_today(why))
  expect bracket.requirements[number - 1].features[0].attempts.size
    == if found.is_empty() { 2 } else { 1 }
}

test "a follow-up that a corrected reading has left behind isn't put down to a pass" {
  var bracket = example.bracket()
  bracket.enter(3, 0, :followup(:size, repair))
  bracket.measure_again(3, 0, as_of_today(:rechecked))
  expect hole(bracket, 1).attempts[0].results[0].followup == Followup {}
}

test "a closed attempt is an entry, though the place is blank" {
  var bracket = example.bracket()
  bracket.measure_again(5, 1, as_of_today(:reworked))
  expect entered_beyond(bracket.requirements[4], 1) == 1
}

test "clearing keeps a closed attempt, which isn't itself something to clear" {
  var bracket = example.bracket()
  bracket.enter(3, 3, :followup(:size, repair))
  bracket.enter(3, 3, :followup(:position, repair))
  (why, reason) = (each(Why.all), Reason.of(each("", "Not zeroed")))
  bracket.measure_again(3, 3, as_of_today(why))
  bracket.set_aside(3, 3, 0, reason)
  followup = if why == :rechecked and reason is none { repair } else { Followup {} }
  attempts = hole(bracket, 4).attempts
  bracket.clear(3)
  expect hole(bracket, 4) == Feature {
    size_gauge: "B-17",
    position_gauge: "C-02",
    followup,
    position_followup: followup,
    attempts,
  }

  expect attempts.size == 1 and places_to_clear(bracket.requirements[2]) == 0
}

test "a dimension's or a note's follow-up is something to clear only once its failure doesn't stand" {
  (number, bad) = each((1, Entry.size("121")), (8, Entry.answer(:does_not_conform)))
  var bracket = example.bracket()
  bracket.enter(number, 0, bad)
  bracket.enter(number, 0, :followup(:size, repair))
  bracket.measure_again(number, 0, as_of_today(:rechecked))
  bracket.clear(number)
  expect bracket.requirements[number - 1].features[0].followup == repair
  expect places_to_clear(bracket.requirements[number - 1]) == 0
  bracket.set_aside(number, 0, 0, Reason.of("Wrong part"))
  expect places_to_clear(bracket.requirements[number - 1]) == 1
}

test "a requirement's kind can change only until it has a closed attempt" {
  (from, to) = (each(1, 3, 8), each(2, 4, 8))
  var bracket = example.bracket()
  demand = bracket.requirements[to - 1].demand
  definition = Definition { number: from, title: "Changed", demand }
  var untouched = copy bracket
  expect untouched.revise(from, definition) succeeds
  bracket.measure_again(from, 0, as_of_today(:reworked))
  if [(1, 2), (3, 4), (8, 8)].has((from, to)) {
    expect bracket.revise(from, definition) succeeds
  } else {
    expect bracket.revise(from, definition) fails KindIsFixed {}
  }
}

test "any closed attempt is saved exactly" (attempt: Attempt) {
  requirement = example.bracket().requirements[0]
  saved = Requirement { ..requirement, features: [Feature { attempts: [attempt] }] }
  expect json.try_decode<Requirement>(json.encode(saved)) == some(saved)
}

// What a bolt hole is read as. A `shifted` one is in its zone only with a bonus.
type Reading = good | shifted | misplaced | oversize | nearly_oversize | offsets_only
type Earlier = Int where 0 <= it <= 3
type Step = read_as(Reading) | close(Why) | set_aside(Earlier) | take_back(Earlier) | clear

table typed_for(reading: Reading) -> (Str, Str) {
  :good            => ("6.75", "0.05")
  :shifted         => ("6.75", "0.12")
  :misplaced       => ("6.75", "0.3")
  :oversize        => ("6.85", "0.05")
  :nearly_oversize => ("6.799", "0.12")
  :offsets_only    => ("", "0.05")
}

// The verdicts for size and position, worked out by hand.
table earned(reading: Reading?, has_bonus: Bool) -> [Verdict; 2] {
  some(:good)            | _     => [:passed, :passed]
  some(:shifted)         | true  => [:passed, :passed]
  some(:shifted)         | false => [:passed, :failed]
  some(:misplaced)       | _     => [:passed, :failed]
  some(:oversize)        | _     => [:failed, :passed]
  some(:nearly_oversize) | true  => [:too_close, :too_close]
  some(:nearly_oversize) | false => [:too_close, :failed]
  _                      | _     => [:open, :open]
}

data Past { verdicts: [Verdict; 2], why: Why, is_aside: Bool = false }

// Gives the attempt whose failure stands. This replays them oldest first, where the code searches
// back from the newest, so that the two are unlikely to share a slip.
fn blamed(history: [Past], result: Int) -> Int? {
  var latest: Int? = none
  for at, past in history {
    if past.verdicts[result] == :failed and not past.is_aside { latest = at + 1 }
    if past.why == :reworked { latest = none }
  }

  latest
}

fn counted(history: [Past], current: Reading?) -> List<Verdict> {
  own = earned(current, blamed(history, 0) is none)
  List.filled_by(2, result => if blamed(history, result) is none { own[result] } else { :failed })
}

test "any run of attempts at a hole is judged as a plain model judges it" (
  rounds: List<(Reading?, Why)>,
  steps: List<Step>,
) {
  var bracket = example.bracket(), history = List<Past>(), current: Reading? = none
  var all_steps = List<Step>()
  for (reading, why) in rounds[..min(rounds.size, 4)] {
    if reading is some(it) { all_steps.push(:read_as(it)) }
    all_steps.push(:close(why))
  }

  for step in all_steps + steps {
    match step {
      :read_as(reading) => {
        (size, x) = typed_for(reading)
        for entry in [Entry.size(size), :offset_x(x), :offset_y("0")] { bracket.enter(3, 5, entry) }
        current = reading
      }
      :close(why) => {
        bracket.measure_again(3, 5, as_of_today(why))
        is_refused = why == :rechecked and current == some(:offsets_only)
        if counted(history, current) != [:open, :open] and not is_refused {
          history.push(Past { verdicts: earned(current, blamed(history, 0) is none), why })
          current = none
        }
      }
      :set_aside(at) | :take_back(at) => {
        is_aside = step is :set_aside(_)
        bracket.set_aside(3, 5, at, if is_aside { Reason.of("Not zeroed") } else { none })
        if at < history.size { history[at].is_aside = is_aside }
      }
      :clear => {
        bracket.clear(3)
        current = none
      }
    }

    outcomes = outcomes_at(bracket.requirements[2], 5, bracket.gauges)
    expect outcomes.map(it => it.verdict()) == counted(history, current)
    expect outcomes.map(it => it.check.standing.map(standing => Int(standing.attempt)))
      == [blamed(history, 0), blamed(history, 1)]
    expect hole(bracket, 6).attempts.flat_map(it => it.results.map(kept => kept.finding.verdict()))
      == history.flat_map(past => past.verdicts.map(it => it))
  }
}

test "a file is refused if an attempt is set aside for a blank reason" {
  var bracket = example.bracket()
  bracket.measure_again(3, 3, as_of_today(:rechecked))
  bracket.set_aside(3, 3, 0, Reason.of("Not zeroed"))
  saved = json.encode(bracket)
  expect json.try_decode<Inspection>(saved) == some(bracket)
  expect json.try_decode<Inspection>(saved.replace("Not zeroed", each("", " ", "\u{a0}"))) is none
}
