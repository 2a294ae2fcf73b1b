import csv
import ./attempt { Attempt }
import ./attempt_wording
import ./inspection { Inspection }
import ./report { Outcome, outcomes_at }
import ./wording

// A row for each result of each attempt, in the drawing's order and then oldest first.
pub fn results_csv(inspection: Inspection) -> Text {
  var writer = csv.Writer.for_people(',')

  // The place has its own column, since a spreadsheet would read hole 3.10 as 3.1.
  writer.write_row([
    "No.", "Place", "Feature", "Verdict", "Allowed", "Found", "Checked with", "Reason", "Attempt",
    "Status", "Remark",
  ])
  for requirement in inspection.requirements {
    for place, feature in requirement.features {
      outcomes = outcomes_at(requirement, place, inspection.gauges)
      for at, attempt in feature.attempts {
        write_closed(edit writer, outcomes[0], at + 1, attempt)
      }

      for outcome in outcomes { write_current(edit writer, outcome) }
    }
  }

  // Excel needs this mark to read Ø and ± correctly.
  "\u{feff}{writer.take_text()}"
}

fn write_current(edit writer: csv.Writer, outcome: Outcome) {
  var reason = wording.reason_in_full(outcome.finding)
  if outcome.standing is some(standing) {
    reason = "{wording.standing_reason(standing)} {wording.on_its_own(outcome.finding)} {reason}"
  }

  writer.write_row([
    "{outcome.number}",
    "{outcome.place + 1}",
    wording.subject(outcome),
    outcome.verdict().label,
    wording.allowed(outcome.finding),
    wording.measured(outcome.finding),
    wording.checked_with(outcome.finding),
    reason,
    "{outcome.attempt}",
    "Current",
    "",
  ])
}

// `current` is any result at the same place, and only names it.
fn write_closed(edit writer: csv.Writer, current: Outcome, ordinal: Int, attempt: Attempt) {
  var status: Text = attempt.closing.why.label, remarks = List<Text>()
  if not attempt.closing.remark.is_blank() { remarks.push(attempt.closing.remark) }
  if attempt.set_aside is some(reason) {
    status += ", set aside"
    remarks.push("Set aside: {reason}")
  }

  for kept in attempt.results {
    figures = attempt_wording.figures(attempt, kept)
    reason = figures.offsets.map(it => wording.with_offsets(figures.reason, it)) else figures.reason
    writer.write_row([
      "{current.number}",
      "{current.place + 1}",
      wording.subject(Outcome { ..current, aspect: kept.aspect }),
      kept.finding.verdict().label,
      figures.allowed,
      figures.found else wording.dash,
      figures.checked_with else wording.dash,
      reason,
      "{ordinal}",
      status,
      remarks.join(" · "),
    ])
  }
}
