import csv
import ./attempt { Attempt }
import ./attempt_wording
import ./finding { Check }
import ./inspection { Inspection }
import ./report { Outcome, outcomes_at }
import ./requirement { Place }
import ./wording

// A row for each result of each attempt, in the drawing's order and then oldest first.
pub fn results_csv(inspection: Inspection) -> Text {
  var writer = csv.Writer.for_people(',')

  // The place has its own column, since a spreadsheet would read hole 3.10 as 3.1.
  writer.write_row([
    "No.", "Place", "Feature", "Verdict", "Allowed", "Found", "Checked with", "Reason", "Attempt",
    "Status", "Remark",
  ])
  for requirement in inspection.requirements {
    for index, feature in requirement.features {
      for at, attempt in feature.attempts {
        write_closed(edit writer, requirement.place(index), at + 1, attempt)
      }

      for outcome in outcomes_at(requirement, index, inspection.gauges) {
        write_current(edit writer, outcome)
      }
    }
  }

  // Excel needs this mark to read Ø and ± correctly.
  "\u{feff}{writer.take_text()}"
}

fn write_current(edit writer: csv.Writer, outcome: Outcome) {
  Check { aspect, finding, standing } = outcome.check
  var reason = wording.reason_in_full(finding)
  if standing is some(it) {
    reason = "{wording.standing_reason(it)} {wording.on_its_own(finding)} {reason}"
  }

  writer.write_row([
    "{outcome.place.number}",
    "{outcome.place.index + 1}",
    wording.subject(outcome.place, aspect),
    outcome.verdict().label,
    wording.allowed(finding),
    wording.measured(finding),
    wording.checked_with(finding),
    reason,
    "{outcome.attempt}",
    "Current",
    "",
  ])
}

fn write_closed(edit writer: csv.Writer, place: Place, ordinal: Int, attempt: Attempt) {
  var status: Text = attempt.closing.why.label, remarks = List<Text>()
  if not attempt.closing.remark.is_blank() { remarks.push(attempt.closing.remark) }
  if attempt.set_aside is some(reason) {
    status += ", set aside"
    remarks.push("Set aside: {reason}")
  }

  for kept in attempt.results {
    figures = attempt_wording.figures(attempt, kept)
    reason = figures.offsets.map(it => wording.with_offsets(figures.reason, it)) else figures.reason
    writer.write_row([
      "{place.number}",
      "{place.index + 1}",
      wording.subject(place, kept.aspect),
      kept.finding.verdict().label,
      figures.allowed,
      figures.found else wording.dash,
      figures.checked_with else wording.dash,
      reason,
      "{ordinal}",
      status,
      remarks.join(" · "),
    ])
  }
}
