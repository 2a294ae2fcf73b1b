// Puts a closed attempt into words, from what it keeps and nothing else.
import ./amount { Unit, read_amount }
import ./aspect { Aspect }
import ./attempt { Attempt, Kept }
import ./feature { Followup }
import ./wording

// A figure is none if nothing was entered for it. Only a position has `offsets`.
pub data Figures { allowed: Text, found: Text?, offsets: Text?, checked_with: Text?, reason: Text }

// Within a line, a dash could be taken for a minus sign.
const nothing = "(none)"

pub fn figures(attempt: Attempt, kept: Kept) -> Figures {
  offsets = if kept.aspect == :position { offsets_in(attempt) } else { none }
  if kept.finding is :missing(_) {
    return Figures {
      allowed: wording.asked_for(attempt.demand, kept.aspect.side),
      found: entered(attempt, kept.aspect),
      offsets,
      checked_with: chosen_gauge(attempt, kept.aspect),
      reason: "It had no verdict of its own when the attempt was closed.",
    }
  }

  Figures {
    allowed: wording.allowed(kept.finding),
    found: wording.measured(kept.finding),
    offsets,
    checked_with: unless_left_out(wording.checked_with(kept.finding)),
    reason: wording.reason(kept.finding),
  }
}

fn entered(attempt: Attempt, aspect: Aspect) -> Text? {
  unit = attempt.demand.unit() else return (try attempt.answer).label
  if aspect == :position or attempt.size.is_blank() { return none }
  if read_amount(attempt.size) is some(value) { unit.show(value) } else { as_typed(attempt.size) }
}

fn chosen_gauge(attempt: Attempt, aspect: Aspect) -> Text? {
  if aspect == :note { return unless_left_out(attempt.method) }
  (try attempt.gauge(aspect.side)).label_with_uncertainty()
}

// An inspector leaves out a note's "Checked with" by typing nothing, or a dash as a table has.
fn unless_left_out(typed: Str) -> Text? {
  if typed.is_blank() or typed == wording.dash { none } else { typed }
}

fn offsets_in(attempt: Attempt) -> Text? {
  unit = try attempt.demand.unit()
  if attempt.offset_x.is_blank() and attempt.offset_y.is_blank() { return none }
  wording.offsets(offset(unit, attempt.offset_x), offset(unit, attempt.offset_y))
}

fn offset(unit: Unit, typed: Str) -> Text {
  if typed.is_blank() { return nothing }
  if read_amount(typed) is some(value) { unit.digits(value) } else { as_typed(typed) }
}

fn as_typed(typed: Str) -> Text { "“{typed.trim()}”" }

// One result on one line, as in "Size: 6.830 mm against 6.600 to 6.800 mm · Bore gauge…".
pub fn line(attempt: Attempt, kept: Kept) -> Text {
  Figures { allowed, found, offsets, checked_with, .. } = figures(attempt, kept)
  value: Text = found else nothing
  var pieces: List<Text> = [
    match kept.aspect {
      :dimension => "{value} against {allowed}"
      :size => "Size: {value} against {allowed}"
      :position => "Position: {value} against {allowed}"
      :note => "Answer: {value}"
    },
  ]
  if offsets is some(it) { pieces.push(it) }
  if checked_with is some(it) { pieces.push(it) }
  pieces.join(" · ")
}

pub fn followup_line(followup: Followup) -> Text {
  var pieces = List<Text>()
  if not followup.record_number.is_blank() {
    pieces.push("Nonconformance no. {followup.record_number}")
  }

  pieces.push("Disposition: {followup.disposition.label}")
  if not followup.remarks.is_blank() { pieces.push("Cause and action: {followup.remarks}") }
  pieces.join(" · ")
}
