import ./example

fn tally(inspection: Inspection) -> List<Int> {
  Verdict.all.map(verdict => Int(with_verdict(all_outcomes(inspection), verdict).size))
}

expect overall(all_outcomes(Inspection())) == :open

test "the bracket's 21 results are separated by verdict" {
  expect tally(example.bracket()) == [15, 2, 2, 2]
}

test "a part conforms only once nothing is failed, open or too close" {
  var bracket = example.bracket()
  expect overall(all_outcomes(bracket)) == :failed
  bracket.remove(3)
  expect overall(all_outcomes(bracket)) == :too_close
  bracket.enter(5, 1, :size(""))
  expect overall(all_outcomes(bracket)) == :open
  bracket.choose_gauge(2, 0, :size, "C-02")
  expect overall(all_outcomes(bracket)) == :open
  bracket.enter(5, 1, :size("10"))
  expect overall(all_outcomes(bracket)) == :passed
}
