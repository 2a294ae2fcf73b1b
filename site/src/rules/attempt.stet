// The attempts at a place that were closed so that it could be measured again.
import time
import ./finding { Aspect, Finding, checks }
import ./gauge { Gauge, Gauges, gauge_in }
import ./requirement { Answer, Demand, Feature, Followup }

pub table Why | label: Str {
  reworked    | "Reworked"
  rechecked   | "Rechecked"
}

pub type Reason = Text where not it.is_blank()

pub data Closing { why: Why, remark: Text = "", date: time.Date }

// A finding holds its own limits and gauge, so no later change to either can reach its verdict.
pub data Kept { aspect: Aspect, finding: Finding, followup: Followup }

// A result with no verdict has no figures in its finding, so what was entered is kept as well.
pub data Attempt {
  demand: Demand,
  size: Text,
  size_gauge: Gauge?,
  offset_x: Text,
  offset_y: Text,
  position_gauge: Gauge?,
  answer: Answer?,
  method: Text,
  results: List<Kept>,
  closing: Closing,
  set_aside: Reason? = none,
}

// The latest closed attempt whose failure stands. Attempts are numbered from 1.
pub data Standing { attempt: Size, finding: Finding }

// Whether the attempt `at` has a failure in this aspect that stands.
pub spec fn stands_in(attempts: [Attempt], at: Int, aspect: Aspect) -> Bool {
  attempt = attempts.get(at) else return false
  attempt.results.any(it => it.aspect == aspect and it.finding.verdict() == :failed)
    and attempt.set_aside is none
    and every later in at..attempts.size { attempts[later].closing.why != :reworked }
}

pub spec fn stands(attempts: [Attempt], aspect: Aspect) -> Bool {
  any at in 0..attempts.size { stands_in(attempts, at, aspect) }
}

pub fn standing_failure(attempts: [Attempt], aspect: Aspect) -> Standing? {
  claim (result is not none) == stands(attempts, aspect)
  claim if result is some(standing) { is_latest(standing, attempts, aspect) }

  for at, attempt in reverse attempts {
    if attempt.closing.why == :reworked { return none }
    if attempt.set_aside is not none { continue }
    failure = attempt.results.first_where(
      it => it.aspect == aspect and it.finding.verdict() == :failed
    ) else continue
    return Standing { attempt: at + 1, finding: failure.finding }
  }

  none
}

// Whether this has the number and the finding of the latest attempt whose failure stands.
pub spec fn is_latest(standing: Standing, attempts: [Attempt], aspect: Aspect) -> Bool {
  stands_in(attempts, standing.attempt - 1, aspect)
    and attempts[standing.attempt - 1].results.any(
      it => it.aspect == aspect and it.finding == standing.finding
    )
    and standing.finding.verdict() == :failed
    and every later in standing.attempt..attempts.size { not stands_in(attempts, later, aspect) }
}

pub fn can_measure_again(demand: Demand, feature: Feature, gauges: Gauges) -> Bool {
  checks(demand, feature, gauges).any(check => check.verdict() != :open)
}

fn closed(demand: Demand, feature: Feature, gauges: Gauges, closing: Closing) -> Attempt {
  Feature { size, offset_x, offset_y, answer, method, .. } = feature
  results = checks(demand, feature, gauges).map(check => Kept {
    aspect: check.aspect,
    finding: check.finding,
    followup: if check.verdict() == :failed {
      feature.followup_for(check.aspect)
    } else {
      Followup {}
    },
  })

  Attempt {
    demand,
    size,
    size_gauge: gauge_in(demand.unit(), feature.size_gauge, gauges),
    offset_x,
    offset_y,
    position_gauge: gauge_in(demand.unit(), feature.position_gauge, gauges),
    answer,
    method,
    results,
    closing,
  }
}

// The feature with its current attempt closed, and the next one open.
pub fn measured_again(
  demand: Demand,
  feature: Feature,
  gauges: Gauges,
  closing: Closing,
) -> Feature {
  Feature { size_gauge, position_gauge, method, followup, position_followup, .. } = feature
  attempts = feature.attempts + [closed(demand, feature, gauges, closing)]
  next = Feature { size_gauge, position_gauge, method, attempts }
  if closing.why == :reworked { next } else { Feature { ..next, followup, position_followup } }
}
