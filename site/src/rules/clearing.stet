// What Clear blanks at a place, what it keeps, and whether there's anything for it to do.
import ./aspect { Aspect, Side }
import ./attempt { standing_failure, stands }
import ./demand { Demand }
import ./feature { Feature, Followup, is_untouched }
import ./finding { checks }
import ./gauge { Gauges }
import ./requirement { Requirement }

// The gauges and "Checked with" stay. So do closed attempts, or clearing would be a way to end a
// failure that stands, and so does that failure's follow-up.
pub fn cleared(feature: Feature) -> Feature {
  claim result == Feature {
    ..feature,
    size: "",
    offset_x: "",
    offset_y: "",
    answer: none,
    followup: if stands_besides_position(feature) { feature.followup } else { Followup {} },
    position_followup: if stands(feature.attempts, :position) {
      feature.position_followup
    } else {
      Followup {}
    },
  }

  claim is_cleared(result)

  Feature { size_gauge, position_gauge, method, attempts, .. } = feature
  (followup, position_followup) = (kept_followup(feature, :size), kept_followup(feature, :position))
  Feature { size_gauge, position_gauge, method, followup, position_followup, attempts }
}

// A side's follow-up is blanked unless a failure stands on that side.
fn kept_followup(feature: Feature, side: Side) -> Followup {
  does_stand =
    Aspect.all.any(it => it.side == side and standing_failure(feature.attempts, it) is not none)
  if does_stand { feature.followup_for(side) } else { Followup {} }
}

spec fn stands_besides_position(feature: Feature) -> Bool {
  any aspect: Aspect { aspect != :position and stands(feature.attempts, aspect) }
}

// No reading goes on counting once its place is cleared, and no failure that stands is ended.
pub proof fn clearing_leaves_just_the_failures_that_stand(
  demand: Demand,
  feature: Feature,
  gauges: Gauges,
) {
  claim every check in checks(demand, cleared(feature), gauges) {
    check.verdict() == if stands(feature.attempts, check.aspect) { :failed } else { :open }
  }
}

pub fn places_to_clear(requirement: Requirement) -> Int {
  claim result == requirement.features.count(it => not is_cleared(it))

  requirement.features.count(it => has_something_to_clear(it))
}

pub fn has_something_to_clear(feature: Feature) -> Bool {
  feature.answer is not none or Side.all.any(side => {
    feature.has_reading(side) or feature.followup_for(side) != kept_followup(feature, side)
  })
}

// Whether it's as a new place would be, apart from what clearing keeps.
spec fn is_cleared(feature: Feature) -> Bool {
  is_untouched(Feature {
    ..feature,
    method: "",
    attempts: [],
    followup: if stands_besides_position(feature) { Followup {} } else { feature.followup },
    position_followup: if stands(feature.attempts, :position) {
      Followup {}
    } else {
      feature.position_followup
    },
  })
}
