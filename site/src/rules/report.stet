// Gathers an inspection's results, separates them by verdict, and draws the conclusion.
import ./aspect { Aspect }
import ./attempt { Attempt, stands }
import ./feature { Followup }
import ./finding {
  Check, aspects_of, checks, has_own_figures, has_own_standing, is_clear_pass, verdict_due,
}
import ./gauge { Gauges }
import ./inspection { Inspection }
import ./requirement { Place, Requirement }
import ./verdict { Verdict }

// One aspect of the feature at one place. `attempt` is the number of the current one.
pub data Outcome { place: Place, check: Check, attempt: Int, followup: Followup }

pub fn Outcome.verdict(self) -> Verdict { @check.verdict() }

// Whether all that a result says comes from this requirement's feature, at the place that it names.
spec fn is_result_of(outcome: Outcome, requirement: Requirement, gauges: Gauges) -> Bool {
  Check { aspect, finding, standing } = outcome.check
  feature = requirement.features.get(outcome.place.index) else return false
  followup = if aspect == :position { feature.position_followup } else { feature.followup }
  outcome.place.number == requirement.number
    and outcome.place.title == requirement.title
    and outcome.place.count == requirement.features.size
    and outcome.attempt == feature.attempts.size + 1
    and outcome.followup == followup
    and outcome.verdict() == verdict_due(requirement.demand, aspect, feature, gauges)
    and has_own_standing(standing, aspect, feature)
    and has_own_figures(finding, requirement.demand, feature, gauges)
}

// Which result this is.
spec data Label { number: Int, place: Int, aspect: Aspect }

spec fn label(outcome: Outcome) -> Label {
  Label { number: outcome.place.number, place: outcome.place.index, aspect: outcome.check.aspect }
}

spec fn labels_at(requirement: Requirement, place: Int) -> [Label] {
  aspects_of(requirement.demand).map(aspect => Label { number: requirement.number, place, aspect })
}

spec fn labels_due(requirement: Requirement) -> [Label] {
  range_list(0, requirement.features.size).flat_map(place => labels_at(requirement, place))
}

pub fn outcomes_at(requirement: Requirement, place: Size, gauges: Gauges) -> List<Outcome> {
  claim result.map(label) == labels_at(requirement, place)
  claim every outcome in result { is_result_of(outcome, requirement, gauges) }
  claim all_pass(result) == is_clear_pass(requirement.demand, requirement.features[place], gauges)

  feature = requirement.features[place]
  checks(requirement.demand, feature, gauges).map(check => Outcome {
    place: requirement.place(place),
    check,
    attempt: feature.current_attempt(),
    followup: feature.followup_for(check.aspect.side),
  })
}

spec fn all_pass(outcomes: [Outcome]) -> Bool { outcomes.all(it => it.verdict() == :passed) }

spec fn is_met(requirement: Requirement, gauges: Gauges) -> Bool {
  requirement.features.all(feature => is_clear_pass(requirement.demand, feature, gauges))
}

spec fn outcomes_due(requirement: Requirement) -> Int {
  if requirement.demand is :hole(_) {
    2 * requirement.features.size
  } else {
    requirement.features.size
  }
}

pub fn outcomes_of(requirement: Requirement, gauges: Gauges) -> List<Outcome> {
  claim result.size == outcomes_due(requirement)
  claim all_pass(result) == is_met(requirement, gauges)
  claim result.map(label) == labels_due(requirement)
  claim every outcome in result { is_result_of(outcome, requirement, gauges) }

  var outcomes = List<Outcome>()
  for place in 0..requirement.features.size {
    outcomes.append(outcomes_at(requirement, place, gauges))
  }

  outcomes
}

pub fn all_outcomes(inspection: Inspection) -> List<Outcome> {
  claim result.size == inspection.requirements.sum(outcomes_due)
  claim all_pass(result) == inspection.requirements.all(it => is_met(it, inspection.gauges))
  claim result.map(label) == inspection.requirements.flat_map(labels_due)
  claim every outcome in result {
    any it in inspection.requirements { is_result_of(outcome, it, inspection.gauges) }
  }

  inspection.requirements.flat_map(it => outcomes_of(it, inspection.gauges))
}

pub fn with_verdict(outcomes: [Outcome], verdict: Verdict) -> List<Outcome> {
  claim result.all(it => it.verdict() == verdict)
  claim result.size == outcomes.count(it => it.verdict() == verdict)
  claim result == outcomes.filter(it => {
    if it.check.standing is none {
      it.check.finding.verdict() == verdict
    } else {
      verdict == :failed
    }
  })

  outcomes.filter(it => it.verdict() == verdict)
}

// The verdict on several results together. One failure settles it, even while others are open.
pub fn overall(outcomes: [Outcome]) -> Verdict {
  claim (result == :passed) == (not outcomes.is_empty() and all_pass(outcomes))
  claim (result == :failed) == outcomes.any(it => it.verdict() == :failed)
  claim (result == :too_close)
    == (outcomes.any(it => it.verdict() == :too_close)
      and outcomes.all(it => it.verdict() is :passed | :too_close))

  if outcomes.any(it => it.verdict() == :failed) { return :failed }
  if outcomes.is_empty() or outcomes.any(it => it.verdict() == :open) { return :open }
  if outcomes.any(it => it.verdict() == :too_close) { :too_close } else { :passed }
}

// A place that has closed attempts.
pub data History { place: Place, is_hole: Bool, attempts: List<Attempt> }

spec fn history_at(requirement: Requirement, index: Int) -> [History] {
  Requirement { number, title, demand, features, .. } = requirement
  feature = features.get(index) else return []
  if feature.attempts.size == 0 { return [] }
  place = Place { number, title, index, count: features.size }
  [History { place, is_hole: demand is :hole(_), attempts: feature.attempts }]
}

spec fn histories_due(requirement: Requirement) -> [History] {
  range_list(0, requirement.features.size).flat_map(place => history_at(requirement, place))
}

pub fn histories(inspection: Inspection) -> List<History> {
  claim result == inspection.requirements.flat_map(histories_due)

  inspection.requirements.flat_map(it => histories_of(it))
}

fn histories_of(requirement: Requirement) -> List<History> {
  claim result == histories_due(requirement)

  is_hole = requirement.demand is :hole(_)
  var found = List<History>()
  for index, feature in requirement.features {
    if feature.attempts.is_empty() { continue }
    found.push(History { place: requirement.place(index), is_hole, attempts: feature.attempts })
  }

  found
}

// Rework changed the part, even if the attempt that it closed has been set aside.
pub fn History.was_reworked(self) -> Bool { @attempts.any(it => it.closing.why == :reworked) }

pub proof fn a_part_conforms_just_when_every_feature_clearly_passes(inspection: Inspection) {
  spec is_every_one_met = inspection.requirements.all(it => is_met(it, inspection.gauges))
  claim (overall(all_outcomes(inspection)) == :passed)
    == (is_every_one_met and not inspection.requirements.is_empty())
}

pub proof fn a_part_never_conforms_while_a_failure_stands(
  inspection: Inspection,
  requirement: Requirement,
  place: Size,
  aspect: Aspect,
) {
  require inspection.requirements.has(requirement) and place < requirement.features.size
  require aspects_of(requirement.demand).has(aspect)
  claim if stands(requirement.features[place].attempts, aspect) {
    overall(all_outcomes(inspection)) == :failed
  }

  every_feature_is_listed_under_its_verdict(inspection, requirement, place, aspect)
}

// No feature is left out of the report, or listed under another verdict than its own.
pub proof fn every_feature_is_listed_under_its_verdict(
  inspection: Inspection,
  requirement: Requirement,
  place: Size,
  aspect: Aspect,
) {
  require inspection.requirements.has(requirement) and place < requirement.features.size
  require aspects_of(requirement.demand).has(aspect)

  spec verdict =
    verdict_due(requirement.demand, aspect, requirement.features[place], inspection.gauges)
  spec wanted = Label { number: requirement.number, place, aspect }
  claim with_verdict(all_outcomes(inspection), verdict).any(it => label(it) == wanted)

  // Some result has that label, and only this requirement has its number.
  spec outcomes = all_outcomes(inspection)
  prove range_list(0, requirement.features.size)[place] == place
  prove labels_due(requirement).has(wanted)
  prove outcomes.map(label).has(wanted)
  prove outcomes.any(it => label(it) == wanted)
  prove every other in inspection.requirements {
    other.number != requirement.number or other == requirement
  }
}
