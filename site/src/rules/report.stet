// Gathers an inspection's results, separates them by verdict, and draws the conclusion.
import ./finding { Aspect, Finding, checks, is_clear_pass }
import ./gauge { Gauges }
import ./inspection { Inspection }
import ./requirement { Followup, Number, Requirement }
import ./verdict { Verdict }

// One aspect of one feature. `place` counts from 0, among the requirement's `places`.
pub data Outcome {
  number: Number,
  title: Text,
  place: Size,
  places: Size,
  aspect: Aspect,
  finding: Finding,
  followup: Followup,
}

pub fn Outcome.verdict(self) -> Verdict { @finding.verdict() }

pub fn outcomes_at(requirement: Requirement, place: Size, gauges: Gauges) -> List<Outcome> {
  feature = requirement.features[place]
  checks(requirement.demand, feature, gauges).map(check => Outcome {
    number: requirement.number,
    title: requirement.title,
    place,
    places: requirement.features.size,
    aspect: check.aspect,
    finding: check.finding,
    followup: if check.aspect == :position { feature.position_followup } else { feature.followup },
  })
}

spec fn all_pass(outcomes: [Outcome]) -> Bool { outcomes.all(it => it.verdict() == :passed) }

spec fn is_met(requirement: Requirement, gauges: Gauges) -> Bool {
  requirement.features.all(feature => is_clear_pass(requirement.demand, feature, gauges))
}

spec fn outcomes_due(requirement: Requirement) -> Int {
  if requirement.demand is :hole(_) {
    2 * requirement.features.size
  } else {
    requirement.features.size
  }
}

pub fn outcomes_of(requirement: Requirement, gauges: Gauges) -> List<Outcome> {
  claim result.size == outcomes_due(requirement)
  claim all_pass(result) == is_met(requirement, gauges)

  var outcomes = List<Outcome>()
  for place in 0..requirement.features.size {
    outcomes.append(outcomes_at(requirement, place, gauges))
  }

  outcomes
}

pub fn all_outcomes(inspection: Inspection) -> List<Outcome> {
  claim result.size == inspection.requirements.sum(outcomes_due)
  claim all_pass(result) == inspection.requirements.all(it => is_met(it, inspection.gauges))

  inspection.requirements.flat_map(it => outcomes_of(it, inspection.gauges))
}

pub fn with_verdict(outcomes: [Outcome], verdict: Verdict) -> List<Outcome> {
  claim result.all(it => it.verdict() == verdict)
  claim result.size == outcomes.count(it => it.verdict() == verdict)

  outcomes.filter(it => it.verdict() == verdict)
}

// The verdict on several results together. One failure settles it, even while others are open.
pub fn overall(outcomes: [Outcome]) -> Verdict {
  claim (result == :passed) == (not outcomes.is_empty() and all_pass(outcomes))
  claim (result == :failed) == outcomes.any(it => it.verdict() == :failed)

  if outcomes.any(it => it.verdict() == :failed) { return :failed }
  if outcomes.is_empty() or outcomes.any(it => it.verdict() == :open) { return :open }
  if outcomes.any(it => it.verdict() == :too_close) { :too_close } else { :passed }
}

pub proof fn a_part_conforms_just_when_every_feature_clearly_passes(inspection: Inspection) {
  spec is_every_one_met = inspection.requirements.all(it => is_met(it, inspection.gauges))
  claim (overall(all_outcomes(inspection)) == :passed)
    == (is_every_one_met and not inspection.requirements.is_empty())
}
