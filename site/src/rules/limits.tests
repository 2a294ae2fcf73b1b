fn judged(limits: Limits, value: Amount) -> Verdict {
  limits.judge(Measurement { value, uncertainty: 0.02 })
}

const width = Limits.between(Span { low: 9.9, high: 10.1 })

test "a value that's a whole uncertainty inside passes" {
  expect judged(width, each(9.92, 10, 10.08)) == :passed
}

test "a value that's any nearer to a limit is too close, on either side of it" {
  expect judged(width, each(9.880001, 9.9, 9.919999, 10.080001, 10.1, 10.119999)) == :too_close
}

test "a value that's a whole uncertainty outside fails" {
  expect judged(width, each(-10, 9.88, 10.12)) == :failed
}

test "a single limit leaves the other side free" {
  expect judged(:at_most(1.6), 0) == :passed and judged(:at_most(1.6), 1.7) == :failed
  expect judged(:at_least(3), 900) == :passed and judged(:at_least(3), 2.9) == :failed
}

test "a gauge that's too coarse for the limits can't pass even their middle" {
  expect judged(:between(Span { low: 9.99, high: 10.01 }), 10) == :too_close
}

// In binary floating point, 0.3 - 0.1 is less than 0.2.
expect Limits.at_most(0.3).judge(Measurement { value: 0.1, uncertainty: 0.2 }) == :passed
