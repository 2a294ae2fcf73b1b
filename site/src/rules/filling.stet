// How a gauge that's chosen for one place is filled in for the requirement's others.
import ./aspect { Side }
import ./feature { Feature, has_no_offset }
import ./gauge { Gauges, gauge_in }
import ./requirement { Requirement }

// The other places that a list has filled in since the focus came to it, and the gauge that they
// got. They follow the list until the focus leaves, so none keeps a gauge that was passed over.
pub data Filled { gauge: Text = "", places: List<Int> = [] }

// Whether the place `at` takes a gauge that's chosen for another.
pub spec fn is_waiting(
  requirement: Requirement,
  at: Int,
  side: Side,
  earlier: Filled,
  gauges: Gauges,
) -> Bool {
  feature = requirement.features.get(at) else return false
  (gauge, is_blank) = match side {
    :size => (feature.size_gauge, feature.size.is_blank())
    :position => (feature.position_gauge, has_no_offset(feature))
  }

  is_usable = gauges.get(gauge) is some(found) and requirement.demand.unit() == some(found.unit)
  is_blank and (not is_usable or (gauge == earlier.gauge and earlier.places.has(at)))
}

pub spec fn with_gauge(feature: Feature, side: Side, id: Str, is_given: Bool) -> Feature {
  match side {
    :size if is_given => Feature { ..feature, size_gauge: id }
    :position if is_given => Feature { ..feature, position_gauge: id }
    else => feature
  }
}

// Gives a gauge to one place. It's also filled in for the features that have no reading yet, and
// either no gauge that they can use or just the one that this list gave them `earlier`.
pub fn give_gauge(
  edit requirement: Requirement,
  place: Int,
  side: Side,
  id: Str,
  earlier: Filled,
  gauges: Gauges,
) -> Filled {
  claim requirement == Requirement { ..old requirement, features: requirement.features }
  claim requirement.features.size == old requirement.features.size
  claim every at, before in old requirement.features {
    requirement.features[at] == with_gauge(
      before,
      side,
      id,
      at == place or is_waiting(old requirement, at, side, earlier, gauges),
    )
  }

  claim result.gauge == id
  claim every at in 0..requirement.features.size {
    result.places.has(at)
      == (at != place and is_waiting(old requirement, at, side, earlier, gauges))
  }

  // A reading is never put down to a gauge that was chosen for another place after it was typed.
  claim every at, before in old requirement.features {
    at == place
      or before.size.is_blank()
      or requirement.features[at].size_gauge == before.size_gauge
  }

  claim every at, before in old requirement.features {
    at == place
      or has_no_offset(before)
      or requirement.features[at].position_gauge == before.position_gauge
  }

  unit = requirement.demand.unit()
  var filled = Filled { gauge: id }
  for at in 0..requirement.features.size {
    invariant every other: Int {
      filled.places.has(other)
        == (other < at
          and other != place
          and is_waiting(old requirement, other, side, earlier, gauges))
    }

    edit feature = requirement.features[at]
    if at != place {
      is_following = feature.gauge(side) == earlier.gauge and earlier.places.has(at)
      has_own_gauge = gauge_in(unit, feature.gauge(side), gauges) is not none and not is_following
      if feature.has_reading(side) or has_own_gauge { continue }
      filled.places.push(at)
    }

    feature.gauge(side) = id
  }

  filled
}

// Passing over a gauge on the way to another is the same as going straight there.
pub proof fn a_gauge_that_is_passed_over_leaves_no_trace(
  requirement: Requirement,
  place: Int,
  side: Side,
  passed_over: Str,
  meant: Str,
  gauges: Gauges,
) {
  claim after_choosing(requirement, place, side, passed_over, meant, gauges)
    == after_choosing(requirement, place, side, none, meant, gauges)
}

spec fn after_choosing(
  requirement: Requirement,
  place: Int,
  side: Side,
  first: Str?,
  last: Str,
  gauges: Gauges,
) -> Requirement {
  var changed = requirement, filled = Filled {}
  if first is some(id) {
    filled = give_gauge(edit changed, place, side, id, filled, gauges)
  }

  _ = give_gauge(edit changed, place, side, last, filled, gauges)
  changed
}
