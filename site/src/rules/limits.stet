// Judges one measurement against a drawing's limits.
import ./amount { Amount, Exact }
import ./verdict { Verdict }

// No gauge is perfect, so an uncertainty of zero is refused.
pub type Uncertainty = Exact where 0 < it <= 1_000_000

pub data Measurement { value: Amount, uncertainty: Uncertainty }

pub data Span { low: Amount, high: Amount } where low <= high

// A value that's exactly on a limit is inside it.
pub type Limits = between(Span) | at_most(Amount) | at_least(Amount)

pub fn Limits.low(self) -> Amount? {
  match self {
    :between(span) => span.low
    :at_least(low) => low
    :at_most(_) => none
  }
}

pub fn Limits.high(self) -> Amount? {
  match self {
    :between(span) => span.high
    :at_most(high) => high
    :at_least(_) => none
  }
}

pub spec fn allows(limits: Limits, value: Exact) -> Bool {
  match limits {
    :between(span) => span.low <= value <= span.high
    :at_most(high) => value <= high
    :at_least(low) => low <= value
  }
}

spec fn is_near(limit: Exact, measured: Measurement) -> Bool {
  limit - measured.uncertainty < measured.value < limit + measured.uncertainty
}

// Whether the value is closer to a limit than the gauge's uncertainty, on either side of it.
pub spec fn is_near_a_limit(limits: Limits, measured: Measurement) -> Bool {
  match limits {
    :between(span) => is_near(span.low, measured) or is_near(span.high, measured)
    :at_most(limit) | :at_least(limit) => is_near(limit, measured)
  }
}

// How far the value is inside the nearer limit. It's negative for a value that's outside.
pub fn Limits.margin(self, value: Amount) -> Exact {
  match self {
    :between(span) => min(value - span.low, span.high - value)
    :at_most(high) => high - value
    :at_least(low) => value - low
  }
}

pub fn Limits.judge(self, measured: Measurement) -> Verdict {
  spec is_clear = not is_near_a_limit(self, measured)
  claim (result == :passed) == (is_clear and allows(self, measured.value))
  claim (result == :failed) == (is_clear and not allows(self, measured.value))
  claim (result == :too_close) == not is_clear

  // A bad feature never passes, however the gauge errs within its uncertainty.
  claim every error: Amount {
    if result == :passed and -measured.uncertainty <= error <= measured.uncertainty {
      allows(self, measured.value + error)
    }
  }

  // A good feature never fails, if the gauge errs by less than its uncertainty.
  claim every error: Amount {
    if result == :failed and -measured.uncertainty < error < measured.uncertainty {
      not allows(self, measured.value + error)
    }
  }

  margin = @margin(measured.value)
  if margin >= measured.uncertainty { return :passed }
  if margin <= -measured.uncertainty { return :failed }
  :too_close
}
