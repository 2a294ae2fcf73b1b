// What becomes of a requirement's entries when its kind, its places or its description change.
import unicode
import ./clearing { has_something_to_clear }
import ./demand { Demand }
import ./feature { Feature, is_untouched }
import ./finding { aspects_of }
import ./requirement { Places, Requirement }

// Closed attempts could no longer be matched with the results of another kind of requirement.
pub fn may_become(requirement: Requirement, demand: Demand) -> Bool {
  claim result
    == (aspects_of(demand) == aspects_of(requirement.demand)
      or requirement.features.all(it => it.attempts.is_empty()))

  Requirement { demand: was, features, .. } = requirement
  (was, demand) is (:dimension(_), :dimension(_)) | (:hole(_), :hole(_)) | (:note, :note)
    or not features.any(it => it.attempts.size > 0)
}

// Gives each place its own feature. Those that were there keep their entries, and new ones are
// blank.
pub fn with_places(features: [Feature], places: Places) -> List<Feature> {
  claim result.size == places
  claim every at in 0..places {
    result[at] == if at < features.size { features[at] } else { Feature {} }
  }

  List.filled_by(places, at => features.get(at) else Feature {})
}

// How many features would lose their entries if there were only this many places.
pub fn entered_beyond(requirement: Requirement, places: Places) -> Int {
  claim (result == 0)
    == every at, feature in requirement.features { at < places or is_untouched(feature) }

  requirement.features[min(places, requirement.features.size)..].count(it => has_entries(it))
}

fn has_entries(feature: Feature) -> Bool {
  has_something_to_clear(feature) or feature.method != "" or not feature.attempts.is_empty()
}

fn is_reworded_as(requirement: Requirement, title: Str) -> Bool {
  unicode.trim(title) != unicode.trim(requirement.title)
}

// The features as they'd be under this description. A "Conforms" was about the old one.
pub fn features_under(requirement: Requirement, title: Str) -> List<Feature> {
  claim result.size == requirement.features.size
  claim every at, feature in requirement.features {
    is_taken_back = is_reworded_as(requirement, title) and feature.answer == some(:conforms)
    result[at] == Feature { ..feature, answer: if is_taken_back { none } else { feature.answer } }
  }

  if not is_reworded_as(requirement, title) { return requirement.features }
  requirement.features.map(it => if it.answer == some(:conforms) {
    Feature { ..it, answer: none }
  } else {
    it
  })
}

// How many of the places that remain would have a "Conforms" taken back by this description.
pub fn answers_lost(requirement: Requirement, title: Str, places: Places) -> Int {
  claim (result == 0) == every at, feature in requirement.features {
    at >= places or features_under(requirement, title)[at] == feature
  }

  if not is_reworded_as(requirement, title) { return 0 }
  features = requirement.features
  features[..min(places, features.size)].count(it => it.answer == some(:conforms))
}
