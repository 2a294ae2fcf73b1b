// Puts a result into words, so that a reader can check its arithmetic.
import ./amount { Exact, Unit, places_in }
import ./aspect { Aspect, Side }
import ./attempt { Standing }
import ./demand { Demand }
import ./finding { Finding, Gap, PositionFinding, SizeFinding }
import ./limits { Limits }
import ./position { is_within }
import ./report { Outcome, with_verdict }
import ./requirement { Place }
import ./tolerance { limits_with_unit }
import ./verdict { Verdict }

// What a table shows in place of a figure that's missing.
pub const dash = "–"

const as_noted = "As noted"

fn zone_limit(diameter: Exact, unit: Unit) -> Text { "Ø{unit.show(diameter)} max" }

pub fn allowed(finding: Finding) -> Text {
  match finding {
    :size(found) => limits_with_unit(found.limits, found.unit)
    :position(found) => zone_limit(allowed_position(found), found.hole.unit)
    :note(_, _) => as_noted
    :missing(_) => dash
  }
}

// What's allowed by the drawing alone, for a result that has no finding to work out a bonus from.
pub fn asked_for(demand: Demand, side: Side) -> Text {
  match demand {
    :dimension(it) => limits_with_unit(it.tolerance.limits, it.unit)
    :hole(hole) if side == :size => limits_with_unit(:between(hole.sizes), hole.unit)
    :hole(hole) => {
      bonus = if hole.zone.modifier == :at_maximum_material { ", before any bonus" } else { "" }
      "{zone_limit(hole.zone.diameter, hole.unit)}{bonus}"
    }
    :note => as_noted
  }
}

pub fn measured(finding: Finding) -> Text {
  match finding {
    :size(found) => found.unit.show(found.measured.value)
    :position(found) => "Ø{found.hole.unit.show(shown_position(found))}"
    :note(answer, _) => answer.label
    :missing(_) => dash
  }
}

pub fn checked_with(finding: Finding) -> Text {
  match finding {
    :size(found) => found.gauge.label_with_uncertainty()
    :position(found) => found.gauge.label_with_uncertainty()
    :note(_, method) => method
    :missing(_) => dash
  }
}

pub fn reason(finding: Finding) -> Text {
  match finding {
    :missing(gap) => prompt(gap)
    :size(found) => size_reason(found)
    :position(found) => "{position_reason(found)} {bonus_reason(found)}"
    :note(:conforms, _) => "The part meets this note."
    :note(:unsure, _) => "The check couldn't tell whether the part meets this note."
    :note(:does_not_conform, _) => "The part doesn't meet this note."
  }
}

// The same for a reader who can't see the form, and so needs a position's readings too.
pub fn reason_in_full(finding: Finding) -> Text {
  :position(found) = finding else return reason(finding)
  unit = found.hole.unit
  with_offsets(reason(finding), offsets(unit.digits(found.offset.x), unit.digits(found.offset.y)))
}

pub fn offsets(x: Str, y: Str) -> Text { "X {x}, Y {y}" }

pub fn with_offsets(sentences: Str, both: Str) -> Text { "{sentences} Its offsets are {both}." }

pub fn standing_reason(standing: Standing) -> Text {
  "Attempt {standing.attempt} failed, with {comparison(standing.finding)}, and a recheck doesn't cure that."
}

pub fn comparison(finding: Finding) -> Text {
  if finding is :note(answer, _) { return "“{answer.label}”" }
  "{measured(finding)} against {allowed(finding)}"
}

// What the current attempt would come to, if no failure stood.
pub fn on_its_own(finding: Finding) -> Text {
  "This attempt on its own: {finding.verdict().label}."
}

pub fn recheck_refusal(unjudged: [Aspect]) -> Text {
  names = unjudged.map(it => it.name).join(" and the ")
  if unjudged.size == 1 {
    "The {names} has an entry, but no verdict of its own. It has to be completed or emptied before a recheck."
  } else {
    "The {names} have entries, but no verdicts of their own. They have to be completed or emptied before a recheck."
  }
}

table prompt(gap: Gap) -> Str {
  :reading    => "Waiting for a reading."
  :unreadable => "Enter a plain number such as 6.65, with a point and up to six decimal places."
  :negative   => "This reading can't be negative. A signed reading needs both limits."
  :gauge      => "Choose the gauge that was used."
  :hole_size  => "Measure this hole's diameter first, since its tolerance depends on that."
  :answer     => "Waiting for an answer."
  :method     => "Say how this was checked."
}

fn size_reason(found: SizeFinding) -> Text {
  (unit, value) = (found.unit, found.measured.value)
  margin = found.limits.margin(value)
  is_upper = found.limits.high() is some(high) and high - value == margin
  limit = if is_upper { "the upper limit" } else { "the lower limit" }
  side = if margin > 0 { "inside" } else if is_upper { "over" } else { "under" }
  place = if margin == 0 {
    "Exactly on {limit}"
  } else {
    "{unit.show(margin.abs())} {side} {limit}"
  }

  if found.limits.judge(found.measured) != :too_close { return "{place}." }
  "{place}, but the gauge is only good to ±{unit.show(found.measured.uncertainty)}."
}

fn position_reason(found: PositionFinding) -> Text {
  unit = found.hole.unit
  margin = allowed_position(found) - shown_position(found)
  side = if margin > 0 { "inside" } else { "over" }
  place = if margin == 0 { "On the limit" } else { "{unit.show(margin.abs())} {side} the limit" }
  if found.verdict() != :too_close { return "{place}." }
  if clear_position(found) < 0 {
    return "{place}, but these gauges are too coarse for any clear pass."
  }

  "{place}, but with these gauges a clear pass needs Ø{unit.show(clear_position(found))} or less."
}

fn bonus_reason(found: PositionFinding) -> Text {
  hole = found.hole
  if hole.zone.modifier == :regardless_of_size { return "The drawing allows this hole no bonus." }
  size =
    found.size else return "The hole failed for size in an earlier attempt, so it earns no bonus."
  limits = Limits.between(hole.sizes)
  if limits.judge(size) == :failed {
    return "The hole is outside its size limits, so it earns no bonus."
  }

  if limits.margin(size.value) < 0 {
    return "The hole was read just outside its size limits, so it earns no bonus. That size is too close to call, so measure it again with a finer gauge."
  }

  if found.bonus().earned == 0 {
    return "The hole is at its minimum size, so it earns no bonus."
  }

  earns = "The hole's size adds a bonus of {hole.unit.show(found.bonus().earned)} to the drawing's Ø{hole.unit.digits(hole.zone.diameter)}."
  if limits.judge(size) == :passed { return earns }
  "{earns} That size is too close to call, so a pass can't rely on it."
}

fn allowed_position(found: PositionFinding) -> Exact {
  found.hole.zone.diameter + found.bonus().earned
}

fn clear_position(found: PositionFinding) -> Exact {
  found.hole.zone.diameter + found.bonus().least - found.gauge.uncertainty
}

// A position is rounded up, to as many places as the figures that it's compared with. So it's shown
// on the same side of each of them as it really is.
fn shown_position(found: PositionFinding) -> Exact {
  claim is_within(found.offset, result)

  compared = max(places_in(allowed_position(found)), places_in(clear_position(found)))
  step = 10.pow(Exact.places - max(found.hole.unit.places, compared))
  Exact.units(found.offset.position().units.round_up(step))
}

// "3.4" is the fourth place of requirement 3.
pub fn reference(place: Place) -> Text {
  if place.count == 1 { "{place.number}" } else { "{place.number}.{place.index + 1}" }
}

pub fn subject(place: Place, aspect: Aspect) -> Text {
  is_hole = aspect is :size | :position
  name = place_name(place, is_hole)
  if is_hole { "{name}, {aspect.name}" } else { name }
}

pub fn place_name(place: Place, is_hole: Bool) -> Text {
  if place.count == 1 { return place.title }
  "{place.title}, {if is_hole { "hole" } else { "place" }} {place.index + 1} of {place.count}"
}

pub table conclusion(verdict: Verdict) -> Str {
  :passed    => "The part conforms"
  :too_close => "Conformance isn't shown"
  :failed    => "The part doesn't conform"
  :open      => "The inspection isn't finished"
}

pub fn grounds(outcomes: [Outcome]) -> Text {
  if outcomes.is_empty() { return "No requirements have been entered." }
  counts = [Verdict.failed, :too_close, :open, :passed].filter_map(verdict => {
    count = with_verdict(outcomes, verdict).size
    if count == 0 { none } else { some("{count} {counted_as(verdict)}") }
  })

  "Of {outcomes.size.with_noun("result")}: {counts.join(", ")}."
}

table counted_as(verdict: Verdict) -> Str {
  :passed    => "clearly passed"
  :too_close => "too close to call"
  :failed    => "failed"
  :open      => "not measured"
}

pub fn copy_label(number: Int) -> Text { "Recovered copy {number}" }
