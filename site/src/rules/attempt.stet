// The attempts at a place that were closed so that it could be measured again.
import time
import ./finding { Aspect, Finding, checks }
import ./gauge { Gauge, Gauges, gauge_in }
import ./requirement { Answer, Demand, Feature, Followup }

pub table Why | label: Str {
  reworked    | "Reworked"
  rechecked   | "Rechecked"
}

pub data Closing { why: Why, remark: Text = "", date: time.Date }

// A finding holds its own limits and gauge, so no later change to either can reach its verdict.
pub data Kept { aspect: Aspect, finding: Finding, followup: Followup }

// A result with no verdict has no figures in its finding, so what was entered is kept as well.
pub data Attempt {
  demand: Demand,
  size: Text,
  size_gauge: Gauge?,
  offset_x: Text,
  offset_y: Text,
  position_gauge: Gauge?,
  answer: Answer?,
  method: Text,
  results: List<Kept>,
  closing: Closing,
}

pub fn can_measure_again(demand: Demand, feature: Feature, gauges: Gauges) -> Bool {
  checks(demand, feature, gauges).any(check => check.finding.verdict() != :open)
}

fn closed(demand: Demand, feature: Feature, gauges: Gauges, closing: Closing) -> Attempt {
  Feature { size, offset_x, offset_y, answer, method, .. } = feature
  results = checks(demand, feature, gauges).map(check => Kept {
    aspect: check.aspect,
    finding: check.finding,
    followup: if check.finding.verdict() == :failed {
      feature.followup_for(check.aspect)
    } else {
      Followup {}
    },
  })

  Attempt {
    demand,
    size,
    size_gauge: gauge_in(demand.unit(), feature.size_gauge, gauges),
    offset_x,
    offset_y,
    position_gauge: gauge_in(demand.unit(), feature.position_gauge, gauges),
    answer,
    method,
    results,
    closing,
  }
}

// The feature with its current attempt closed, and the next one open.
pub fn measured_again(
  demand: Demand,
  feature: Feature,
  gauges: Gauges,
  closing: Closing,
) -> Feature {
  Feature { size_gauge, position_gauge, method, followup, position_followup, .. } = feature
  attempts = feature.attempts + [closed(demand, feature, gauges, closing)]
  next = Feature { size_gauge, position_gauge, method, attempts }
  if closing.why == :reworked { next } else { Feature { ..next, followup, position_followup } }
}
