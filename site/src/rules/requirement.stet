// A numbered requirement from the drawing, and what was entered for each feature that it covers.
import json { Json }
import unicode
import ./amount { Amount, Unit }
import ./attempt { Attempt, standing_failure, stands }
import ./finding { Aspect, aspects_of }
import ./gauge { Gauges, gauge_in }
import ./limits { Span }
import ./position { Zone }
import ./tolerance { Tolerance }

pub const max_number = 9999
pub const max_places = 500

pub type Number = Int where 1 <= it <= max_number
pub type Places = Int where 1 <= it <= max_places

pub data Dimension { unit: Unit, tolerance: Tolerance }
pub data Hole { unit: Unit, sizes: Span, nominal: Amount? = none, zone: Zone }

// What the drawing asks of each feature. A note is checked without measuring.
pub type Demand = dimension(Dimension) | hole(Hole) | note

pub table Answer   | label: Str {
  conforms         | "Conforms"
  unsure           | "Can't tell"
  does_not_conform | "Doesn't conform"
}

pub table Disposition | label: Str {
  undecided           | "Not decided"
  rework              | "Rework"
  repair              | "Repair"
  use_as_is           | "Use as is"
  scrap               | "Scrap"
}

// What's to be done about a failure. It never changes a verdict.
pub data Followup {
  record_number: Text = "",
  disposition: Disposition = :undecided,
  remarks: Text = "",
}

// Readings are kept as they were typed, so a half-typed one is never judged by an earlier value.
// A gauge is named by its id, or is "" until one is chosen. `attempts` has the closed ones, oldest
// first, and all the rest is the current attempt.
pub data Feature {
  size: Text = "",
  size_gauge: Text = "",
  offset_x: Text = "",
  offset_y: Text = "",
  position_gauge: Text = "",
  answer: Answer? = none,
  method: Text = "",
  followup: Followup = Followup {},
  position_followup: Followup = Followup {},
  attempts: List<Attempt> = [],
}

pub fn Feature.current_attempt(self) -> Int { @attempts.size + 1 }

pub fn Feature.followup_for(self, aspect: Aspect) -> Followup {
  if aspect == :position { @position_followup } else { @followup }
}

pub const spot_scale = 10_000

// Where a balloon is on the drawing, from its top left corner, with `spot_scale` as the far edge.
pub data Spot { across: Int, down: Int } where 0 <= across <= spot_scale and 0 <= down <= spot_scale

pub data Requirement {
  key number: Number,
  title: Text,
  location: Text = "",
  demand: Demand,
  features: List<Feature>,
  spot: Spot? = none,
} where 1 <= features.size <= max_places

Requirement is Json

pub fn Demand.unit(self) -> Unit? {
  match self {
    :dimension(dimension) => dimension.unit
    :hole(hole) => hole.unit
    :note => none
  }
}

// What one of its features is called.
pub fn Demand.noun(self) -> Text {
  if self is :hole(_) { "Hole" } else { "Place" }
}

pub fn Hole.tolerance(self) -> Tolerance {
  Tolerance { limits: :between(@sizes), nominal: @nominal, symbol: :diameter }
}

// Closed attempts could no longer be matched with the results of another kind of requirement.
pub fn Requirement.may_become(self, demand: Demand) -> Bool {
  claim result
    == (aspects_of(demand) == aspects_of(@demand) or @features.all(it => it.attempts.is_empty()))

  (@demand, demand) is (:dimension(_), :dimension(_)) | (:hole(_), :hole(_)) | (:note, :note)
    or not @features.any(it => it.attempts.size > 0)
}

// How many features would lose their entries if there were only this many places.
pub fn Requirement.entered_beyond(self, places: Places) -> Int {
  claim (result == 0) == every at, feature in @features { at < places or is_untouched(feature) }

  @features[min(places, @features.size)..].count(it => it.has_entries())
}

pub fn Requirement.is_reworded_as(self, title: Str) -> Bool {
  unicode.trim(title) != unicode.trim(@title)
}

// The features as they'd be under this description. A "Conforms" was about the old one.
pub fn Requirement.features_under(self, title: Str) -> List<Feature> {
  claim result.size == @features.size
  claim every at, feature in @features {
    is_taken_back = @is_reworded_as(title) and feature.answer == some(:conforms)
    result[at] == Feature { ..feature, answer: if is_taken_back { none } else { feature.answer } }
  }

  if not @is_reworded_as(title) { return @features }
  @features.map(it => if it.answer == some(:conforms) {
    Feature { ..it, answer: none }
  } else {
    it
  })
}

// How many of the places that remain would have a "Conforms" taken back by this description.
pub fn Requirement.answers_lost(self, title: Str, places: Places) -> Int {
  claim (result == 0)
    == every at, feature in @features { at >= places or @features_under(title)[at] == feature }

  if not @is_reworded_as(title) { return 0 }
  @features[..min(places, @features.size)].count(it => it.answer == some(:conforms))
}

// Whether it's as a new place would be. Gauges don't count, since the page fills those in.
spec fn is_untouched(feature: Feature) -> Bool {
  Feature { size, size_gauge, offset_x, offset_y, position_gauge, .. } = feature
  size.is_blank()
    and has_no_offset(feature)
    and feature == Feature { size, size_gauge, offset_x, offset_y, position_gauge }
}

fn Feature.has_entries(self) -> Bool {
  @has_something_to_clear() or @method != "" or not @attempts.is_empty()
}

fn Feature.has_something_to_clear(self) -> Bool {
  not "{@size}{@offset_x}{@offset_y}".is_blank()
    or @answer is not none
    or (@followup, @position_followup) != @standing_followups()
}

// The two follow-ups, each of which is blank unless its failure stands.
fn Feature.standing_followups(self) -> (Followup, Followup) {
  does_stand =
    [Aspect.dimension, :size, :note].any(it => standing_failure(@attempts, it) is not none)
  does_position_stand = standing_failure(@attempts, :position) is not none
  (
    if does_stand { @followup } else { Followup {} },
    if does_position_stand { @position_followup } else { Followup {} },
  )
}

pub fn Requirement.places_to_clear(self) -> Int {
  claim result == @features.count(it => not is_cleared(it))

  @features.count(it => it.has_something_to_clear())
}

// Whether it's as a new place would be, apart from what clearing keeps.
spec fn is_cleared(feature: Feature) -> Bool {
  is_untouched(Feature {
    ..feature,
    method: "",
    attempts: [],
    followup: if stands_besides_position(feature) { Followup {} } else { feature.followup },
    position_followup: if stands(feature.attempts, :position) {
      Followup {}
    } else {
      feature.position_followup
    },
  })
}

spec fn stands_besides_position(feature: Feature) -> Bool {
  any aspect: Aspect { aspect != :position and stands(feature.attempts, aspect) }
}

// Closed attempts stay, or clearing would be a way to end a failure that stands. So does that
// failure's follow-up.
pub fn Feature.cleared(self) -> Feature {
  claim result == Feature {
    ..self,
    size: "",
    offset_x: "",
    offset_y: "",
    answer: none,
    followup: if stands_besides_position(self) { @followup } else { Followup {} },
    position_followup: if stands(@attempts, :position) { @position_followup } else { Followup {} },
  }

  claim is_cleared(result)

  Feature { size_gauge, position_gauge, method, attempts, .. } = self
  (followup, position_followup) = @standing_followups()
  Feature { size_gauge, position_gauge, method, followup, position_followup, attempts }
}

// Gives each place its own feature. Those that were there keep their entries, and new ones are
// blank.
pub fn with_places(features: [Feature], places: Places) -> List<Feature> {
  claim result.size == places
  claim every at in 0..places {
    result[at] == if at < features.size { features[at] } else { Feature {} }
  }

  List.filled_by(places, at => features.get(at) else Feature {})
}

// One thing that an inspector types or picks for a feature.
pub type Entry =
  | size(Text)
  | offset_x(Text)
  | offset_y(Text)
  | answer(Answer?)
  | method(Text)
  | followup(Followup)
  | position_followup(Followup)

// The id of the gauge that a place's list shows, which is "" if it shows none.
spec fn shown_id(id: Str, unit: Unit?, gauges: Gauges) -> Text {
  if gauges.get(id) is some(gauge) and unit == some(gauge.unit) { id } else { "" }
}

pub spec fn with_entry(feature: Feature, entry: Entry, unit: Unit?, gauges: Gauges) -> Feature {
  size_gauge = shown_id(feature.size_gauge, unit, gauges)
  position_gauge = shown_id(feature.position_gauge, unit, gauges)
  match entry {
    :size(size) => Feature { ..feature, size, size_gauge }
    :offset_x(offset_x) => Feature { ..feature, offset_x, position_gauge }
    :offset_y(offset_y) => Feature { ..feature, offset_y, position_gauge }
    :answer(answer) => Feature { ..feature, answer }
    :method(method) => Feature { ..feature, method }
    :followup(followup) => Feature { ..feature, followup }
    :position_followup(position_followup) => Feature { ..feature, position_followup }
  }
}

// A reading drops a gauge that's out of sight, which would otherwise come back with its unit.
pub fn Feature.enter(edit self, entry: Entry, unit: Unit?, gauges: Gauges) {
  claim self == with_entry(old self, entry, unit, gauges)

  if entry is :size(_) and gauge_in(unit, @size_gauge, gauges) is none { @size_gauge = "" }
  if entry is :offset_x(_) | :offset_y(_) and gauge_in(unit, @position_gauge, gauges) is none {
    @position_gauge = ""
  }

  match entry {
    :size(typed) => @size = typed
    :offset_x(typed) => @offset_x = typed
    :offset_y(typed) => @offset_y = typed
    :answer(answer) => @answer = answer
    :method(typed) => @method = typed
    :followup(followup) => @followup = followup
    :position_followup(followup) => @position_followup = followup
  }
}

pub type GaugeUse = size | position

// The other places that a list has filled in since the focus came to it, and the gauge that they
// got. They follow the list until the focus leaves, so none keeps a gauge that was passed over.
pub data Filled { gauge: Text = "", places: List<Int> = [] }

pub fn Feature.gauge(self, use: GaugeUse) -> Str {
  if use == :size { @size_gauge } else { @position_gauge }
}

pub fn Feature.has_reading(self, use: GaugeUse) -> Bool {
  match use {
    :size => not @size.is_blank()
    :position => not @offset_x.is_blank() or not @offset_y.is_blank()
  }
}

pub fn Feature.has_entry_for(self, aspect: Aspect) -> Bool {
  match aspect {
    :dimension | :size => @has_reading(:size)
    :position => @has_reading(:position)
    :note => @answer is not none
  }
}

spec fn has_no_offset(feature: Feature) -> Bool {
  feature.offset_x.is_blank() and feature.offset_y.is_blank()
}

// Whether the place `at` takes a gauge that's chosen for another.
pub spec fn is_waiting(
  requirement: Requirement,
  at: Int,
  use: GaugeUse,
  earlier: Filled,
  gauges: Gauges,
) -> Bool {
  feature = requirement.features.get(at) else return false
  (gauge, is_blank) = match use {
    :size => (feature.size_gauge, feature.size.is_blank())
    :position => (feature.position_gauge, has_no_offset(feature))
  }

  is_usable = gauges.get(gauge) is some(found) and requirement.demand.unit() == some(found.unit)
  is_blank and (not is_usable or (gauge == earlier.gauge and earlier.places.has(at)))
}

pub spec fn with_gauge(feature: Feature, use: GaugeUse, id: Str, is_given: Bool) -> Feature {
  match use {
    :size if is_given => Feature { ..feature, size_gauge: id }
    :position if is_given => Feature { ..feature, position_gauge: id }
    else => feature
  }
}

// The same gauge is filled in for the features that have no reading yet, and either no gauge that
// they can use or just the one that this list gave them `earlier`.
pub fn Requirement.choose_gauge(
  edit self,
  place: Int,
  use: GaugeUse,
  id: Str,
  earlier: Filled,
  gauges: Gauges,
) -> Filled {
  claim self == Requirement { ..old self, features: @features }
  claim @features.size == old @features.size
  claim every at, before in old @features {
    @features[at]
      == with_gauge(before, use, id, at == place or is_waiting(old self, at, use, earlier, gauges))
  }

  claim result.gauge == id
  claim every at in 0..@features.size {
    result.places.has(at) == (at != place and is_waiting(old self, at, use, earlier, gauges))
  }

  // A reading is never put down to a gauge that was chosen for another place after it was typed.
  claim every at, before in old @features {
    at == place or before.size.is_blank() or @features[at].size_gauge == before.size_gauge
  }

  claim every at, before in old @features {
    at == place or has_no_offset(before) or @features[at].position_gauge == before.position_gauge
  }

  unit = @demand.unit()
  var filled = Filled { gauge: id }
  for at in 0..@features.size {
    invariant every other: Int {
      filled.places.has(other)
        == (other < at and other != place and is_waiting(old self, other, use, earlier, gauges))
    }

    edit feature = @features[at]
    if at != place {
      is_following = feature.gauge(use) == earlier.gauge and earlier.places.has(at)
      has_own_gauge = gauge_in(unit, feature.gauge(use), gauges) is not none and not is_following
      if feature.has_reading(use) or has_own_gauge { continue }
      filled.places.push(at)
    }

    if use == :size { feature.size_gauge = id } else { feature.position_gauge = id }
  }

  filled
}

// Passing over a gauge on the way to another is the same as going straight there.
pub proof fn a_gauge_that_is_passed_over_leaves_no_trace(
  requirement: Requirement,
  place: Int,
  use: GaugeUse,
  passed_over: Str,
  meant: Str,
  gauges: Gauges,
) {
  claim after_choosing(requirement, place, use, passed_over, meant, gauges)
    == after_choosing(requirement, place, use, none, meant, gauges)
}

spec fn after_choosing(
  requirement: Requirement,
  place: Int,
  use: GaugeUse,
  first: Str?,
  last: Str,
  gauges: Gauges,
) -> Requirement {
  var changed = requirement, filled = Filled {}
  if first is some(id) {
    filled = changed.choose_gauge(place, use, id, filled, gauges)
  }

  _ = changed.choose_gauge(place, use, last, filled, gauges)
  changed
}
