// The attempts at a place that were closed so that it could be measured again.
import time
import ./aspect { Aspect, Side }
import ./demand { Demand }
import ./feature { Answer, Feature, Followup }
import ./finding { Finding, aspects_of, checks, has_own_figures, own_verdict, verdict_due }
import ./gauge { Gauge, Gauges, gauge_in }

pub table Why | label: Str {
  reworked    | "Reworked"
  rechecked   | "Rechecked"
}

pub type Reason = Text where not it.is_blank()

pub data Closing { why: Why, remark: Text = "", date: time.Date }

// A finding holds its own limits and gauge, so no later change to either can reach its verdict.
pub data Kept { aspect: Aspect, finding: Finding, followup: Followup }

// A result with no verdict has no figures in its finding, so what was entered is kept as well.
pub data Attempt {
  demand: Demand,
  size: Text,
  size_gauge: Gauge?,
  offset_x: Text,
  offset_y: Text,
  position_gauge: Gauge?,
  answer: Answer?,
  method: Text,
  results: List<Kept>,
  closing: Closing,
  set_aside: Reason? = none,
}

pub fn Attempt.gauge(self, side: Side) -> read Gauge? {
  if side == :size { @size_gauge } else { @position_gauge }
}

// Whether a recheck closed an entry that had no verdict, which can then never stand as a failure.
pub spec fn hides_an_entry(attempt: Attempt) -> Bool {
  attempt.closing.why == :rechecked and any kept in attempt.results {
    kept.finding.verdict() == :open and match kept.aspect {
      :dimension | :size => not attempt.size.is_blank()
      :position => not attempt.offset_x.is_blank() or not attempt.offset_y.is_blank()
      :note => attempt.answer is not none
    }
  }
}

// The latest closed attempt whose failure stands. Attempts are numbered from 1.
pub data Standing { attempt: Size, finding: Finding }

// Whether the attempt `at` has a failure in this aspect that stands.
pub spec fn stands_in(attempts: [Attempt], at: Int, aspect: Aspect) -> Bool {
  attempt = attempts.get(at) else return false
  attempt.results.any(it => it.aspect == aspect and it.finding.verdict() == :failed)
    and attempt.set_aside is none
    and every later in at..attempts.size { attempts[later].closing.why != :reworked }
}

pub spec fn stands(attempts: [Attempt], aspect: Aspect) -> Bool {
  any at in 0..attempts.size { stands_in(attempts, at, aspect) }
}

pub fn standing_failure(attempts: [Attempt], aspect: Aspect) -> Standing? {
  claim (result is not none) == stands(attempts, aspect)
  claim if result is some(standing) { is_latest(standing, attempts, aspect) }

  for at, attempt in reverse attempts {
    if attempt.closing.why == :reworked { return none }
    if attempt.set_aside is not none { continue }
    failure = attempt.results.first_where(
      it => it.aspect == aspect and it.finding.verdict() == :failed
    ) else continue
    return Standing { attempt: at + 1, finding: failure.finding }
  }

  none
}

// Whether this has the number and the finding of the latest attempt whose failure stands.
pub spec fn is_latest(standing: Standing, attempts: [Attempt], aspect: Aspect) -> Bool {
  stands_in(attempts, standing.attempt - 1, aspect)
    and attempts[standing.attempt - 1].results.any(
      it => it.aspect == aspect and it.finding == standing.finding
    )
    and standing.finding.verdict() == :failed
    and every later in standing.attempt..attempts.size { not stands_in(attempts, later, aspect) }
}

pub fn can_measure_again(demand: Demand, feature: Feature, gauges: Gauges) -> Bool {
  claim result == aspects_of(demand).any(it => verdict_due(demand, it, feature, gauges) != :open)

  checks(demand, feature, gauges).any(check => check.verdict() != :open)
}

// Whether the current attempt has an entry for this result, and yet no verdict of its own.
pub spec fn is_unjudged(demand: Demand, aspect: Aspect, feature: Feature, gauges: Gauges) -> Bool {
  feature.has_entry_for(aspect) and own_verdict(demand, aspect, feature, gauges) == :open
}

// The results that have to be completed or emptied before the attempt is closed for this reason.
pub fn hindrances(demand: Demand, feature: Feature, gauges: Gauges, why: Why) -> List<Aspect> {
  claim result == aspects_of(demand)
    .filter(it => why == :rechecked and is_unjudged(demand, it, feature, gauges))

  if why == :reworked { return [] }
  checks(demand, feature, gauges)
    .filter(check => check.finding.verdict() == :open and feature.has_entry_for(check.aspect))
    .map(check => check.aspect)
}

// Whether this holds all that the feature's current attempt shows.
spec fn is_record_of(attempt: Attempt, demand: Demand, feature: Feature, gauges: Gauges) -> Bool {
  attempt.demand == demand
    and (attempt.size, attempt.offset_x, attempt.offset_y)
      == (feature.size, feature.offset_x, feature.offset_y)
    and attempt.answer == feature.answer
    and attempt.method == feature.method
    and attempt.size_gauge == shown_gauge(demand, feature.size_gauge, gauges)
    and attempt.position_gauge == shown_gauge(demand, feature.position_gauge, gauges)
    and attempt.results.map(it => it.aspect) == aspects_of(demand)
    and every kept in attempt.results {
      followup = if kept.aspect == :position { feature.position_followup } else { feature.followup }
      has_failed = verdict_due(demand, kept.aspect, feature, gauges) == :failed
      kept.finding.verdict() == own_verdict(demand, kept.aspect, feature, gauges)
        and has_own_figures(kept.finding, demand, feature, gauges)
        and kept.followup == if has_failed { followup } else { Followup {} }
    }
}

spec fn shown_gauge(demand: Demand, id: Str, gauges: Gauges) -> Gauge? {
  gauge = try gauges.get(id)
  if demand.unit() == some(gauge.unit) { gauge } else { none }
}

fn closed(demand: Demand, feature: Feature, gauges: Gauges, closing: Closing) -> Attempt {
  claim is_record_of(result, demand, feature, gauges)
  claim result.closing == closing and result.set_aside is none

  Feature { size, offset_x, offset_y, answer, method, .. } = feature
  results = checks(demand, feature, gauges).map(check => Kept {
    aspect: check.aspect,
    finding: check.finding,
    followup: if check.verdict() == :failed {
      feature.followup_for(check.aspect.side)
    } else {
      Followup {}
    },
  })

  Attempt {
    demand,
    size,
    size_gauge: gauge_in(demand.unit(), feature.size_gauge, gauges),
    offset_x,
    offset_y,
    position_gauge: gauge_in(demand.unit(), feature.position_gauge, gauges),
    answer,
    method,
    results,
    closing,
  }
}

// The feature with its current attempt closed, and the next one open.
pub fn measured_again(
  demand: Demand,
  feature: Feature,
  gauges: Gauges,
  closing: Closing,
) -> Feature {
  claim result.attempts.size == feature.attempts.size + 1
  claim result.attempts[..feature.attempts.size] == feature.attempts
  spec added = result.attempts[feature.attempts.size]
  claim is_record_of(added, demand, feature, gauges)
  claim added.closing == closing and added.set_aside is none

  spec is_carried = closing.why == :rechecked
  claim result == Feature {
    ..feature,
    size: "",
    offset_x: "",
    offset_y: "",
    answer: none,
    followup: if is_carried { feature.followup } else { Followup {} },
    position_followup: if is_carried { feature.position_followup } else { Followup {} },
    attempts: result.attempts,
  }

  Feature { size_gauge, position_gauge, method, followup, position_followup, .. } = feature
  attempts = feature.attempts + [closed(demand, feature, gauges, closing)]
  next = Feature { size_gauge, position_gauge, method, attempts }
  if closing.why == :reworked { next } else { Feature { ..next, followup, position_followup } }
}

// A result that fails still fails after a recheck, whatever is then entered, and whatever becomes
// of the limits and the gauges. That covers a failure that stood already, and so any number of
// rechecks.
pub proof fn a_recheck_never_cures_a_failure(
  demand: Demand,
  feature: Feature,
  gauges: Gauges,
  closing: Closing,
  aspect: Aspect,
  later_demand: Demand,
  later: Feature,
  later_gauges: Gauges,
) {
  require closing.why == :rechecked and aspects_of(demand).has(aspect)
  require later.attempts == measured_again(demand, feature, gauges, closing).attempts
  claim if verdict_due(demand, aspect, feature, gauges) == :failed {
    verdict_due(later_demand, aspect, later, later_gauges) == :failed
  }
}

// A new attempt has earned nothing, and after rework it has no verdict at all.
pub proof fn a_new_attempt_starts_afresh(
  demand: Demand,
  feature: Feature,
  gauges: Gauges,
  closing: Closing,
) {
  spec found = checks(demand, measured_again(demand, feature, gauges, closing), gauges)
  claim found.all(check => check.finding.verdict() == :open)
  claim if closing.why == :reworked { found.all(check => check.verdict() == :open) }
}

// Whatever passes would pass as well if there had been no earlier attempt.
pub proof fn an_earlier_attempt_never_helps_a_pass(
  demand: Demand,
  aspect: Aspect,
  feature: Feature,
  gauges: Gauges,
) {
  claim if verdict_due(demand, aspect, feature, gauges) == :passed {
    verdict_due(demand, aspect, Feature { ..feature, attempts: [] }, gauges) == :passed
  }
}
