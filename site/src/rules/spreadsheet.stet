import csv
import ./report { Outcome }
import ./wording

// A row for each result, in the drawing's order.
pub fn results_csv(outcomes: [Outcome]) -> Text {
  var writer = csv.Writer.for_people(',')

  // The place has its own column, since a spreadsheet would read hole 3.10 as 3.1.
  writer.write_row([
    "No.", "Place", "Feature", "Verdict", "Allowed", "Found", "Checked with", "Reason",
  ])
  for outcome in outcomes {
    writer.write_row([
      "{outcome.number}",
      "{outcome.place + 1}",
      wording.subject(outcome),
      outcome.verdict().label,
      wording.allowed(outcome.finding),
      wording.measured(outcome.finding),
      wording.checked_with(outcome.finding),
      wording.reason_in_full(outcome.finding),
    ])
  }

  // Excel needs this mark to read Ø and ± correctly.
  "\u{feff}{writer.take_text()}"
}
