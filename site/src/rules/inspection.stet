// One part's inspection, and the ways in which it can change.
import json { Json }
import time
import unicode
import ./amount { Unit }
import ./aspect { Aspect, Side }
import ./attempt {
  Attempt, Closing, Reason, can_measure_again, hides_an_entry, hindrances, measured_again, stands,
}
import ./clearing { cleared }
import ./demand { Demand }
import ./feature { Entry, Feature, with_entry }
import ./filling { Filled, give_gauge, is_waiting, with_gauge }
import ./gauge { Gauges }
import ./requirement { Number, Places, Requirement, Spot }
import ./revising { features_under, may_become, with_places }

pub data Part {
  name: Text = "",
  number: Text = "",
  revision: Text = "",
  serial: Text = "",
  inspector: Text = "",
  date: time.Date? = none,
}

pub fn Part.title(self) -> Text {
  if @name.is_blank() { "Untitled part" } else { @name.trim() }
}

pub fn Part.identity(self) -> Text {
  var pieces = List<Text>()
  if not @number.is_blank() { pieces.push(@number.trim()) }
  if not @revision.is_blank() { pieces.push("Rev {@revision.trim()}") }
  if not @serial.is_blank() { pieces.push("S/N {@serial.trim()}") }
  pieces.join(" · ")
}

pub type Inspection {
  pub part: Part = Part {},
  pub gauges: Gauges = Gauges(),
  pub has_example_drawing: Bool = false,
  // A version that was kept apart after a failed save has a number, to tell it from the original.
  pub copy_number: Int? = none,
  pub readonly requirements: List<Requirement>,
}
  // Requirements are in order, and no two share a number.
  claim every at in 1..@requirements.size {
    @requirements[at - 1].number < @requirements[at].number
  }
  // Only revising or removing a requirement can lose a closed attempt, and app.stet claims that
  // they wait for a yes.
  claim every method except [revise, remove] { keeps_attempts(@requirements, old @requirements) }
  // No recheck closes an entry that has no verdict, though an older inspection may have one.
  // Revising may move attempts to another number, and its own claims say that it adds none.
  claim every method except [revise, insert] { hides_nothing_new(@requirements, old @requirements) }
  // A "Conforms" comes only by being entered, and is never carried over to other wording.
  claim every method except [enter, insert] {
    conforms_only_as_answered(@requirements, old @requirements)
  }
  // While a failure stands, its follow-up changes only by being entered.
  claim every method except [enter] { keeps_followups(@requirements, old @requirements) }

pub Inspection is Json

spec fn keeps_attempts(now: [Requirement], was: [Requirement]) -> Bool {
  every before in was {
    any after in now {
      after.number == before.number and has_attempts_of(after, before)
    }
  }
}

// Whether each place has its old attempts first, unchanged except for being set aside.
spec fn has_attempts_of(after: Requirement, before: Requirement) -> Bool {
  after.features.size == before.features.size and every place, feature in before.features {
    attempts = after.features[place].attempts
    attempts.size >= feature.attempts.size and every at, attempt in feature.attempts {
      attempts[at] == Attempt { ..attempt, set_aside: attempts[at].set_aside }
    }
  }
}

spec fn hides_nothing_new(now: [Requirement], was: [Requirement]) -> Bool {
  every after in now {
    every place, feature in after.features {
      every at, attempt in feature.attempts {
        not hides_an_entry(attempt) or any before in was {
          before.number == after.number
            and before.features.get(place) is some(earlier)
            and at < earlier.attempts.size
        }
      }
    }
  }
}

spec fn conforms_only_as_answered(now: [Requirement], was: [Requirement]) -> Bool {
  every after in now {
    every place, feature in after.features {
      feature.answer != some(:conforms) or any before in was {
        unicode.trim(before.title) == unicode.trim(after.title)
          and before.features.get(place) is some(earlier)
          and earlier.answer == some(:conforms)
      }
    }
  }
}

spec fn keeps_followups(now: [Requirement], was: [Requirement]) -> Bool {
  every after in now {
    every before in was {
      before.number != after.number or every place, earlier in before.features {
        if after.features.get(place) is some(feature) { keeps_followup(feature, earlier) }
      }
    }
  }
}

spec fn keeps_followup(now: Feature, was: Feature) -> Bool {
  every aspect: Aspect {
    if stands(was.attempts, aspect) and stands(now.attempts, aspect) {
      now.followup_for(aspect.side) == was.followup_for(aspect.side)
    }
  }
}

// A requirement as the drawing states it, without any measurements.
pub data Definition {
  number: Number,
  title: Text,
  location: Text = "",
  demand: Demand,
  places: Places = 1,
}

pub data NumberTaken {}
pub data KindIsFixed {}

pub fn Inspection.new() -> Inspection { Inspection { requirements: [] } }

fn Inspection.index_of(self, number: Int) -> Size? {
  @requirements.find_where(it => it.number == number)
}

pub fn Inspection.requirement(self, number: Int) -> read Requirement? {
  claim every it in @requirements { it.number != number or result == it }
  claim if result is some(found) { found.number == number and @requirements.has(found) }

  @requirements[try @index_of(number)]
}

pub fn Inspection.next_number(self) -> Int { (@requirements.last()?.number else 0) + 1 }

// A drawing's lengths are usually all in one unit, so forms start with the latest.
pub fn Inspection.length_unit(self) -> Unit {
  units = @requirements.filter_map(it => it.demand.unit())
  units.last_where(it => it is :millimeter | :inch) else Unit.millimeter
}

spec fn differs_only_in_requirements(now: Inspection, was: Inspection) -> Bool {
  now.part == was.part
    and identical(now.gauges, was.gauges)
    and now.has_example_drawing == was.has_example_drawing
    and now.copy_number == was.copy_number
}

// Whether nothing has changed, except perhaps what's entered for this requirement.
spec fn differs_only_in_entries(now: Inspection, was: Inspection, number: Int) -> Bool {
  differs_only_in_requirements(now, was)
    and now.requirements.size == was.requirements.size
    and every at, before in was.requirements {
      after = now.requirements[at]
      after == Requirement { ..before, features: after.features }
        and after.features.size == before.features.size
        and (before.number == number or after == before)
    }
}

spec fn all_but(inspection: Inspection, number: Int) -> [Requirement] {
  inspection.requirements.filter(it => it.number != number)
}

// Whether the inspection has this requirement, whose places hold `kept` and then are blank.
spec fn has_defined(
  inspection: Inspection,
  definition: Definition,
  kept: [Feature],
  spot: Spot?,
) -> Bool {
  found = inspection.requirement(definition.number) else return false
  found.title == definition.title
    and found.location == definition.location
    and found.demand == definition.demand
    and found.spot == spot
    and found.features.size == definition.places
    and every place, feature in found.features { feature == (kept.get(place) else Feature {}) }
}

pub fn Inspection.add(edit self, definition: Definition) {
  claim fails == (old @requirements).any(it => it.number == definition.number)
  claim if fails { identical(self, old self) }
  claim if succeeds { has_defined(self, definition, [], none) }
  claim if succeeds { all_but(self, definition.number) == old @requirements }
  claim differs_only_in_requirements(self, old self)

  Definition { number, title, location, demand, places } = definition
  if @index_of(number) is not none { fail NumberTaken {} }
  @insert(Requirement { number, title, location, demand, features: with_places([], places) })
}

// Changes what a requirement asks for. Its readings stay, and are judged by the new limits.
// Its closed attempts keep the old ones. A new description takes back each current "Conforms".
pub fn Inspection.revise(edit self, old_number: Int, definition: Definition) {
  spec is_taken = all_but(old self, old_number).any(it => it.number == definition.number)
  spec is_fixed =
    (old self).requirement(old_number) is some(was) and not may_become(was, definition.demand)
  claim fails == (is_taken or is_fixed)
  claim if fails { identical(self, old self) }
  claim if succeeds {
    match (old self).requirement(old_number) {
      some(was) => has_defined(self, definition, features_under(was, definition.title), was.spot)
      none => has_defined(self, definition, [], none)
    }
  }

  claim if succeeds {
    all_but(self, definition.number) == all_but(old self, old_number)
  }

  claim differs_only_in_requirements(self, old self)

  at = @index_of(old_number) else return @add(definition)
  Definition { number, title, location, demand, places } = definition
  if number != old_number and @index_of(number) is not none { fail NumberTaken {} }
  if not may_become(@requirements[at], demand) { fail KindIsFixed {} }
  proof only_one_has_its_number(self, at)
  before = @requirements.remove(at)
  features = with_places(features_under(before, title), places)
  @insert(Requirement { number, title, location, demand, features, spot: before.spot })
}

fn Inspection.insert(edit self, take requirement: Requirement) {
  proved require @requirements.all(it => it.number != requirement.number)
  claim @requirements.has(requirement)
  claim all_but(self, requirement.number) == old @requirements

  at = @requirements.find_where(it => it.number > requirement.number) else @requirements.size
  @requirements.insert(at, requirement)
  proof only_one_has_its_number(self, at)

  // The others are as they were, and so are their follow-ups.
  prove every after in @requirements {
    every before in old @requirements { before.number != after.number or after == before }
  }
}

pub fn Inspection.remove(edit self, number: Int) {
  claim @requirements == all_but(old self, number)
  claim differs_only_in_requirements(self, old self)

  at = @index_of(number) else return
  proof only_one_has_its_number(self, at)
  _ = @requirements.remove(at)
}

proof fn only_one_has_its_number(inspection: Inspection, at: Size) {
  require at < inspection.requirements.size

  spec all = inspection.requirements
  spec number = all[at].number
  claim all_but(inspection, number) == all.without(at)

  prove identical(all[..at].filter(it => it.number != number), all[..at])
  prove identical(all[at + 1..].filter(it => it.number != number), all[at + 1..])
}

// Another tab may have removed the feature, and then this does nothing.
pub fn Inspection.enter(edit self, number: Int, place: Size, entry: Entry) {
  claim differs_only_in_entries(self, old self, number)
  claim every at, before in old @requirements {
    if before.number == number and before.features.get(place) is some(feature) {
      @requirements[at].features.get(place)
        == with_entry(feature, entry, before.demand.unit(), @gauges)
    }
  }

  // What's entered for one feature never reaches another.
  claim @requirements.size == old @requirements.size
  claim every at, before in old @requirements {
    every other, feature in before.features {
      (before.number == number and other == place)
        or @requirements[at].features.get(other) == feature
    }
  }

  at = @index_of(number) else return
  if place >= @requirements[at].features.size { return }
  unit = @requirements[at].demand.unit()
  @requirements[at].features[place].enter(entry, unit, @gauges)
}

// Starts the current attempt over at each of the requirement's places.
pub fn Inspection.clear(edit self, number: Int) {
  claim differs_only_in_entries(self, old self, number)
  claim every at, before in old @requirements {
    before.number != number or every place, feature in before.features {
      @requirements[at].features[place] == cleared(feature)
    }
  }

  at = @index_of(number) else return
  prove every feature in @requirements[at].features { keeps_followup(cleared(feature), feature) }
  @requirements[at].features = @requirements[at].features.map(it => cleared(it))
}

// Closes the place's current attempt, if any of its results has a verdict and none hinders that.
pub fn Inspection.measure_again(edit self, number: Int, place: Size, closing: Closing) {
  claim differs_only_in_entries(self, old self, number)
  claim every at, before in old @requirements {
    before.number != number or every other, feature in before.features {
      is_closed = other == place
        and can_measure_again(before.demand, feature, @gauges)
        and hindrances(before.demand, feature, @gauges, closing.why).is_empty()
      @requirements[at].features[other]
        == if is_closed {
          measured_again(before.demand, feature, @gauges, closing)
        } else {
          feature
        }
    }
  }

  at = @index_of(number) else return
  demand = @requirements[at].demand
  feature = @requirements[at].features.get(place) else return
  if not can_measure_again(demand, feature, @gauges) { return }
  if not hindrances(demand, feature, @gauges, closing.why).is_empty() { return }
  @requirements[at].features[place] = measured_again(demand, feature, @gauges, closing)
}

// With no reason, this takes the setting aside back. `attempt` counts from 0.
pub fn Inspection.set_aside(edit self, number: Int, place: Size, attempt: Size, reason: Reason?) {
  claim differs_only_in_entries(self, old self, number)
  claim every at, before in old @requirements {
    before.number != number or every other, feature in before.features {
      after = @requirements[at].features[other]
      after == Feature { ..feature, attempts: after.attempts }
        and after.attempts.size == feature.attempts.size
        and every index, was in feature.attempts {
          after.attempts[index]
            == if other == place and index == attempt {
              Attempt { ..was, set_aside: reason }
            } else {
              was
            }
        }
    }
  }

  at = @index_of(number) else return
  feature = @requirements[at].features.get(place) else return
  if attempt >= feature.attempts.size { return }
  @requirements[at].features[place].attempts[attempt].set_aside = reason
}

// `earlier` is what the last call returned, if the focus has stayed in the same list since.
pub fn Inspection.choose_gauge(
  edit self,
  number: Int,
  place: Size,
  side: Side,
  id: Str,
  earlier: Filled = Filled {},
) -> ignorable Filled {
  claim differs_only_in_entries(self, old self, number)
  claim every at, before in old @requirements {
    before.number != number or every other, feature in before.features {
      is_filled = other != place and is_waiting(before, other, side, earlier, @gauges)
      @requirements[at].features.get(other)
          == with_gauge(feature, side, id, other == place or is_filled)
        and result.places.has(other) == is_filled
        and result.gauge == id
    }
  }

  // Each place that has no reading ends up with this gauge, or with another that it can use.
  claim every it in @requirements {
    it.number != number or every feature in it.features {
      feature.has_reading(side)
        or feature.gauge(side) == id
        or (@gauges.get(feature.gauge(side)) is some(gauge)
          and it.demand.unit() == some(gauge.unit))
    }
  }

  at = @index_of(number) else return Filled {}
  give_gauge(edit @requirements[at], place, side, id, earlier, @gauges)
}

// Removes a gauge. The readings that were taken with it stay, and wait for another.
pub fn Inspection.remove_gauge(edit self, id: Str) {
  claim identical(self, Inspection { ..old self, gauges: @gauges })
  claim not @gauges.has(id)
  claim every other: Text {
    other == id or @gauges.get(other) == (old @gauges).get(other)
  }

  @gauges.retain((other, _) => other != id)
}

pub fn Inspection.place_balloon(edit self, number: Int, spot: Spot) {
  claim differs_only_in_requirements(self, old self)
  claim @requirements == (old @requirements).map(it => {
    if it.number == number { Requirement { ..it, spot } } else { it }
  })

  if @index_of(number) is some(at) { @requirements[at].spot = spot }
}
