// Puts a closed attempt into words, from what it keeps and nothing else.
import ./amount { Unit, read_amount }
import ./attempt { Attempt, Kept }
import ./feature { Followup }
import ./tolerance { Tolerance }
import ./wording

// `offsets` is "" unless it's a position that has some.
pub data Figures { allowed: Text, found: Text, offsets: Text, checked_with: Text, reason: Text }

pub fn figures(attempt: Attempt, kept: Kept) -> Figures {
  offsets = if kept.aspect == :position { offsets_in(attempt) } else { "" }
  if kept.finding is :missing(_) {
    return Figures {
      allowed: asked_for(attempt, kept),
      found: entered(attempt, kept),
      offsets,
      checked_with: chosen_gauge(attempt, kept),
      reason: "It had no verdict of its own when the attempt was closed.",
    }
  }

  Figures {
    allowed: wording.allowed(kept.finding),
    found: wording.measured(kept.finding),
    offsets,
    checked_with: wording.checked_with(kept.finding),
    reason: wording.reason(kept.finding),
  }
}

fn asked_for(attempt: Attempt, kept: Kept) -> Text {
  match attempt.demand {
    :dimension(it) => Tolerance { limits: it.tolerance.limits }.callout_with_unit(it.unit)
    :hole(hole) if kept.aspect == :position => {
      bonus = if hole.zone.modifier == :at_maximum_material { ", before any bonus" } else { "" }
      "Ø{hole.unit.show(hole.zone.diameter)} max{bonus}"
    }
    :hole(hole) => Tolerance { limits: :between(hole.sizes) }.callout_with_unit(hole.unit)
    :note => "As noted"
  }
}

fn entered(attempt: Attempt, kept: Kept) -> Text {
  unit = attempt.demand.unit() else return attempt.answer?.label else "–"
  if kept.aspect == :position { return "–" }
  if read_amount(attempt.size) is some(value) { unit.show(value) } else { as_typed(attempt.size) }
}

fn chosen_gauge(attempt: Attempt, kept: Kept) -> Text {
  if kept.aspect == :note {
    return if attempt.method.is_blank() { "–" } else { attempt.method }
  }

  attempt.gauge(kept.aspect.side).map(it => it.label_with_uncertainty()) else "–"
}

fn offsets_in(attempt: Attempt) -> Text {
  unit = attempt.demand.unit() else return ""
  if attempt.offset_x.is_blank() and attempt.offset_y.is_blank() { return "" }
  "X {offset(unit, attempt.offset_x)}, Y {offset(unit, attempt.offset_y)}"
}

fn offset(unit: Unit, typed: Str) -> Text {
  if typed.is_blank() { return "(none)" }
  if read_amount(typed) is some(value) { unit.digits(value) } else { as_typed(typed) }
}

fn as_typed(typed: Str) -> Text {
  if typed.is_blank() { "–" } else { "“{typed.trim()}”" }
}

// One result on one line, as in "Size: 6.830 mm against 6.600 to 6.800 mm · Bore gauge…".
pub fn line(attempt: Attempt, kept: Kept) -> Text {
  Figures { allowed, found, offsets, checked_with, .. } = figures(attempt, kept)

  // Within a line, a dash could be taken for a minus sign.
  value: Text = if found == "–" { "(none)" } else { found }
  var pieces: List<Text> = [
    match kept.aspect {
      :dimension => "{value} against {allowed}"
      :size => "Size: {value} against {allowed}"
      :position => "Position: {value} against {allowed}"
      :note => "Answer: {value}"
    },
  ]
  if not offsets.is_empty() { pieces.push(offsets) }
  if checked_with != "–" { pieces.push(checked_with) }
  pieces.join(" · ")
}

pub fn followup_line(followup: Followup) -> Text {
  var pieces = List<Text>()
  if not followup.record_number.is_blank() {
    pieces.push("Nonconformance no. {followup.record_number}")
  }

  pieces.push("Disposition: {followup.disposition.label}")
  if not followup.remarks.is_blank() { pieces.push("Cause and action: {followup.remarks}") }
  pieces.join(" · ")
}
