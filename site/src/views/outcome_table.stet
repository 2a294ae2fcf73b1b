// A table of the results that share a verdict.
import fields
import extra/data_table
import ../rules/report { Outcome }
import ../rules/verdict { Verdict }
import ../rules/wording
import ./feature_section { go_to_place }

data OutcomeRow {
  number: Int,
  index: Int,
  reference: Text,
  subject: Text,
  allowed: Text,
  found: Text,
  gauge: Text,
  reason: Text,
}

pub OutcomeRow is fields.Fields

fn row_for(outcome: Outcome) -> OutcomeRow {
  Outcome { place, check, .. } = outcome

  // A plain pass speaks for itself, but a position's limit has to be explained.
  is_plain = check.verdict() == :passed and check.aspect != :position
  OutcomeRow {
    number: place.number,
    index: place.index,
    reference: wording.reference(place),
    subject: wording.subject(place, check.aspect),
    allowed: wording.allowed(check.finding),
    found: wording.measured(check.finding),
    gauge: wording.checked_with(check.finding),
    reason: if is_plain { "" } else { wording.reason_in_full(check.finding) },
  }
}

fn columns_for(verdict: Verdict) -> List<data_table.Column> {
  is_open = verdict == :open
  [
    data_table.column("reference", "No.", sortable: false),
    data_table.column("subject", "Feature", sortable: false, cell_class: "wrap"),
    data_table.column("allowed", "Allowed", sortable: false, hidden: is_open),
    data_table.column("found", "Found", sortable: false, hidden: is_open),
    data_table.column(
      "gauge",
      "Checked with",
      sortable: false,
      hidden: is_open,
      cell_class: "wrap",
    ),
  ]
}

pub view OutcomeTable(label: Str, verdict: Verdict, outcomes: List<Outcome>) {
  live rows = outcomes.map(row_for)
  live columns = columns_for(verdict)

  // One page holds them all, so that a report never leaves a row undrawn.
  live everything = data_table.Query { page_size: outcomes.size }
  live table =
    data_table.table(@rows, row => "{row.reference} {row.subject}", @columns, @everything)

  <data_table.Table table={@table} label={label}>
    view cell(row, field) {
      match field {
        "reference" => <button
          class="link"
          aria-label="{row.reference} {row.subject}"
          on.click={go_to_place(row.number, row.index)}
        >
          {row.reference}
        </button>
        "subject" => <div>
          <span class="subject">{row.subject}</span>
          if not row.reason.is_empty() { <small>{row.reason}</small> }
        </div>
        else => "{@table.cell_text(row, field)}"
      }
    }
  </data_table.Table>
}
