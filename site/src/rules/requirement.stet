// A numbered requirement from the drawing, and what was entered for each feature that it covers.
import json { Json }
import unicode
import ./clearing { has_something_to_clear }
import ./demand { Demand }
import ./feature { Feature, GaugeUse, has_no_offset, is_untouched }
import ./finding { aspects_of }
import ./gauge { Gauges, gauge_in }

pub const max_number = 9999
pub const max_places = 500

pub type Number = Int where 1 <= it <= max_number
pub type Places = Int where 1 <= it <= max_places

pub const spot_scale = 10_000

// Where a balloon is on the drawing, from its top left corner, with `spot_scale` as the far edge.
pub data Spot { across: Int, down: Int } where 0 <= across <= spot_scale and 0 <= down <= spot_scale

pub data Requirement {
  key number: Number,
  title: Text,
  location: Text = "",
  demand: Demand,
  features: List<Feature>,
  spot: Spot? = none,
} where 1 <= features.size <= max_places

Requirement is Json

// Closed attempts could no longer be matched with the results of another kind of requirement.
pub fn Requirement.may_become(self, demand: Demand) -> Bool {
  claim result
    == (aspects_of(demand) == aspects_of(@demand) or @features.all(it => it.attempts.is_empty()))

  (@demand, demand) is (:dimension(_), :dimension(_)) | (:hole(_), :hole(_)) | (:note, :note)
    or not @features.any(it => it.attempts.size > 0)
}

// How many features would lose their entries if there were only this many places.
pub fn Requirement.entered_beyond(self, places: Places) -> Int {
  claim (result == 0) == every at, feature in @features { at < places or is_untouched(feature) }

  @features[min(places, @features.size)..].count(it => has_entries(it))
}

fn has_entries(feature: Feature) -> Bool {
  has_something_to_clear(feature) or feature.method != "" or not feature.attempts.is_empty()
}

pub fn Requirement.is_reworded_as(self, title: Str) -> Bool {
  unicode.trim(title) != unicode.trim(@title)
}

// The features as they'd be under this description. A "Conforms" was about the old one.
pub fn Requirement.features_under(self, title: Str) -> List<Feature> {
  claim result.size == @features.size
  claim every at, feature in @features {
    is_taken_back = @is_reworded_as(title) and feature.answer == some(:conforms)
    result[at] == Feature { ..feature, answer: if is_taken_back { none } else { feature.answer } }
  }

  if not @is_reworded_as(title) { return @features }
  @features.map(it => if it.answer == some(:conforms) {
    Feature { ..it, answer: none }
  } else {
    it
  })
}

// How many of the places that remain would have a "Conforms" taken back by this description.
pub fn Requirement.answers_lost(self, title: Str, places: Places) -> Int {
  claim (result == 0)
    == every at, feature in @features { at >= places or @features_under(title)[at] == feature }

  if not @is_reworded_as(title) { return 0 }
  @features[..min(places, @features.size)].count(it => it.answer == some(:conforms))
}

// Gives each place its own feature. Those that were there keep their entries, and new ones are
// blank.
pub fn with_places(features: [Feature], places: Places) -> List<Feature> {
  claim result.size == places
  claim every at in 0..places {
    result[at] == if at < features.size { features[at] } else { Feature {} }
  }

  List.filled_by(places, at => features.get(at) else Feature {})
}

// The other places that a list has filled in since the focus came to it, and the gauge that they
// got. They follow the list until the focus leaves, so none keeps a gauge that was passed over.
pub data Filled { gauge: Text = "", places: List<Int> = [] }

// Whether the place `at` takes a gauge that's chosen for another.
pub spec fn is_waiting(
  requirement: Requirement,
  at: Int,
  use: GaugeUse,
  earlier: Filled,
  gauges: Gauges,
) -> Bool {
  feature = requirement.features.get(at) else return false
  (gauge, is_blank) = match use {
    :size => (feature.size_gauge, feature.size.is_blank())
    :position => (feature.position_gauge, has_no_offset(feature))
  }

  is_usable = gauges.get(gauge) is some(found) and requirement.demand.unit() == some(found.unit)
  is_blank and (not is_usable or (gauge == earlier.gauge and earlier.places.has(at)))
}

pub spec fn with_gauge(feature: Feature, use: GaugeUse, id: Str, is_given: Bool) -> Feature {
  match use {
    :size if is_given => Feature { ..feature, size_gauge: id }
    :position if is_given => Feature { ..feature, position_gauge: id }
    else => feature
  }
}

// The same gauge is filled in for the features that have no reading yet, and either no gauge that
// they can use or just the one that this list gave them `earlier`.
pub fn Requirement.choose_gauge(
  edit self,
  place: Int,
  use: GaugeUse,
  id: Str,
  earlier: Filled,
  gauges: Gauges,
) -> Filled {
  claim self == Requirement { ..old self, features: @features }
  claim @features.size == old @features.size
  claim every at, before in old @features {
    @features[at]
      == with_gauge(before, use, id, at == place or is_waiting(old self, at, use, earlier, gauges))
  }

  claim result.gauge == id
  claim every at in 0..@features.size {
    result.places.has(at) == (at != place and is_waiting(old self, at, use, earlier, gauges))
  }

  // A reading is never put down to a gauge that was chosen for another place after it was typed.
  claim every at, before in old @features {
    at == place or before.size.is_blank() or @features[at].size_gauge == before.size_gauge
  }

  claim every at, before in old @features {
    at == place or has_no_offset(before) or @features[at].position_gauge == before.position_gauge
  }

  unit = @demand.unit()
  var filled = Filled { gauge: id }
  for at in 0..@features.size {
    invariant every other: Int {
      filled.places.has(other)
        == (other < at and other != place and is_waiting(old self, other, use, earlier, gauges))
    }

    edit feature = @features[at]
    if at != place {
      is_following = feature.gauge(use) == earlier.gauge and earlier.places.has(at)
      has_own_gauge = gauge_in(unit, feature.gauge(use), gauges) is not none and not is_following
      if feature.has_reading(use) or has_own_gauge { continue }
      filled.places.push(at)
    }

    if use == :size { feature.size_gauge = id } else { feature.position_gauge = id }
  }

  filled
}

// Passing over a gauge on the way to another is the same as going straight there.
pub proof fn a_gauge_that_is_passed_over_leaves_no_trace(
  requirement: Requirement,
  place: Int,
  use: GaugeUse,
  passed_over: Str,
  meant: Str,
  gauges: Gauges,
) {
  claim after_choosing(requirement, place, use, passed_over, meant, gauges)
    == after_choosing(requirement, place, use, none, meant, gauges)
}

spec fn after_choosing(
  requirement: Requirement,
  place: Int,
  use: GaugeUse,
  first: Str?,
  last: Str,
  gauges: Gauges,
) -> Requirement {
  var changed = requirement, filled = Filled {}
  if first is some(id) {
    filled = changed.choose_gauge(place, use, id, filled, gauges)
  }

  _ = changed.choose_gauge(place, use, last, filled, gauges)
  changed
}
