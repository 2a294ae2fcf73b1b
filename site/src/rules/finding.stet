// Turns what was entered for one feature into what was found.
import ./amount { Exact, Unit, read_amount }
import ./aspect { Aspect }
import ./attempt { Standing, is_latest, standing_failure, stands }
import ./demand { Demand, Dimension, Hole }
import ./feature { Answer, Entry, Feature, with_entry }
import ./gauge { Gauge, Gauges, gauge_in }
import ./limits { Limits, Measurement, allows, is_near_a_limit }
import ./position { Bonus, Offset, is_beyond, is_within, least_bonus, most_bonus, no_bonus }
import ./verdict { Verdict }

// What's needed before there can be a verdict.
pub type Gap = reading | unreadable | negative | gauge | hole_size | answer | method

pub data SizeFinding { unit: Unit, limits: Limits, measured: Measurement, gauge: Gauge }

// `size` is none if the hole's size makes no difference to its zone: the drawing has no Ⓜ, or a
// failure for size stands.
pub data PositionFinding { hole: Hole, size: Measurement?, offset: Offset, gauge: Gauge }

pub type Finding =
  | missing(Gap)
  | size(SizeFinding)
  | position(PositionFinding)
  | note(answer: Answer, method: Text)

// `finding` is the current attempt's own, and a failure that stands overrules it.
pub data Check { aspect: Aspect, finding: Finding, standing: Standing? }

pub fn Check.verdict(self) -> Verdict {
  if @standing is none { @finding.verdict() } else { :failed }
}

pub fn PositionFinding.bonus(self) -> Bonus {
  if @size is some(size) { @hole.zone.bonus(@hole.sizes, size) } else { no_bonus }
}

pub fn PositionFinding.verdict(self) -> Verdict {
  @hole.zone.judge(@bonus(), @offset, @gauge.uncertainty)
}

pub fn Finding.verdict(self) -> Verdict {
  match self {
    :missing(_) => :open
    :size(found) => found.limits.judge(found.measured)
    :position(found) => found.verdict()
    :note(:conforms, _) => :passed
    :note(:unsure, _) => :too_close
    :note(:does_not_conform, _) => :failed
  }
}

fn find_size(unit: Unit, limits: Limits, feature: Feature, gauges: Gauges) -> Finding {
  value = read_amount(feature.size) else return :missing(gap_in(feature.size))
  if value < 0 and limits is :at_most(high) and high > 0 { return :missing(:negative) }
  gauge = gauge_in(unit, feature.size_gauge, gauges) else return :missing(:gauge)
  measured = Measurement { value, uncertainty: gauge.uncertainty }
  :size(SizeFinding { unit, limits, measured, gauge })
}

fn find_position(hole: Hole, hole_size: Finding, feature: Feature, gauges: Gauges) -> Finding {
  x = read_amount(feature.offset_x) else return :missing(gap_in(feature.offset_x))
  y = read_amount(feature.offset_y) else return :missing(gap_in(feature.offset_y))
  gauge = gauge_in(hole.unit, feature.position_gauge, gauges) else return :missing(:gauge)
  has_failed_for_size = standing_failure(feature.attempts, :size) is not none
  size: Measurement? = match (hole.zone.modifier, hole_size) {
    (:regardless_of_size, _) => none
    (:at_maximum_material, :size(_)) if has_failed_for_size => none
    (:at_maximum_material, :size(found)) => found.measured
    else => return :missing(:hole_size)
  }

  :position(PositionFinding { hole, size, offset: Offset { x, y }, gauge })
}

fn gap_in(typed: Str) -> Gap {
  if typed.is_blank() { :reading } else { :unreadable }
}

pub fn checks(demand: Demand, feature: Feature, gauges: Gauges) -> List<Check> {
  claim result.size == if demand is :hole(_) { 2 } else { 1 }
  claim result.all(check => check.verdict() == :passed) == is_clear_pass(demand, feature, gauges)
  claim result.map(check => check.aspect) == aspects_of(demand)
  claim every check in result {
    check.verdict() == verdict_due(demand, check.aspect, feature, gauges)
      and check.finding.verdict() == own_verdict(demand, check.aspect, feature, gauges)
      and has_own_standing(check.standing, check.aspect, feature)
  }

  claim every check in result { has_own_figures(check.finding, demand, feature, gauges) }

  match demand {
    :dimension(dimension) => {
      finding = find_size(dimension.unit, dimension.tolerance.limits, feature, gauges)
      [check_of(:dimension, finding, feature)]
    }
    :hole(hole) => {
      size = find_size(hole.unit, :between(hole.sizes), feature, gauges)
      position = find_position(hole, size, feature, gauges)
      [check_of(:size, size, feature), check_of(:position, position, feature)]
    }
    :note => [check_of(:note, find_note(feature), feature)]
  }
}

fn check_of(aspect: Aspect, finding: Finding, feature: Feature) -> Check {
  Check { aspect, finding, standing: standing_failure(feature.attempts, aspect) }
}

fn find_note(feature: Feature) -> Finding {
  answer = feature.answer else return :missing(:answer)
  if feature.method.is_blank() { :missing(:method) } else { :note(answer, feature.method) }
}

// All that it takes for a feature to pass: no failure that stands, and what was typed for it alone.
pub spec fn is_clear_pass(demand: Demand, feature: Feature, gauges: Gauges) -> Bool {
  if aspects_of(demand).any(aspect => stands(feature.attempts, aspect)) { return false }
  match demand {
    :dimension(it) => has_clear_size(it.unit, it.tolerance.limits, feature, gauges)
    :hole(hole) => has_clear_size(hole.unit, :between(hole.sizes), feature, gauges)
      and has_clear_position(hole, feature, gauges)
    :note => feature.answer == some(:conforms) and not feature.method.is_blank()
  }
}

spec fn has_clear_size(unit: Unit, limits: Limits, feature: Feature, gauges: Gauges) -> Bool {
  value = read_amount(feature.size) else return false
  gauge = gauges.get(feature.size_gauge) else return false
  measured = Measurement { value, uncertainty: gauge.uncertainty }
  gauge.unit == unit
    and not is_refused(limits, value)
    and allows(limits, value)
    and not is_near_a_limit(limits, measured)
}

// A maximum alone that's above zero is for a magnitude, such as a roughness or a runout.
spec fn is_refused(limits: Limits, value: Exact) -> Bool {
  limits is :at_most(high) and high > 0 and value < 0
}

spec fn has_clear_position(hole: Hole, feature: Feature, gauges: Gauges) -> Bool {
  value = read_amount(feature.size) else return false
  size_gauge = gauges.get(feature.size_gauge) else return false
  x = read_amount(feature.offset_x) else return false
  y = read_amount(feature.offset_y) else return false
  gauge = gauges.get(feature.position_gauge) else return false
  bonus = hole.zone.bonus(hole.sizes, Measurement { value, uncertainty: size_gauge.uncertainty })
  gauge.unit == hole.unit
    and is_within(Offset { x, y }, hole.zone.diameter + bonus.least - gauge.uncertainty)
}

pub spec fn aspects_of(demand: Demand) -> [Aspect] {
  match demand {
    :dimension(_) => [:dimension]
    :hole(_) => [:size, :position]
    :note => [:note]
  }
}

// The verdict that README.md's rules give to one aspect of a feature.
pub spec fn verdict_due(
  demand: Demand,
  aspect: Aspect,
  feature: Feature,
  gauges: Gauges,
) -> Verdict {
  if stands(feature.attempts, aspect) {
    :failed
  } else {
    own_verdict(demand, aspect, feature, gauges)
  }
}

// The verdict that the current attempt's own readings earn.
pub spec fn own_verdict(
  demand: Demand,
  aspect: Aspect,
  feature: Feature,
  gauges: Gauges,
) -> Verdict {
  match demand {
    :dimension(it) => size_verdict(it.unit, it.tolerance.limits, feature, gauges)
    :hole(hole) if aspect == :position => position_verdict(hole, feature, gauges)
    :hole(hole) => size_verdict(hole.unit, :between(hole.sizes), feature, gauges)
    :note => note_verdict(feature)
  }
}

spec fn measured_size(unit: Unit, feature: Feature, gauges: Gauges) -> Measurement? {
  gauge = try gauges.get(feature.size_gauge)
  if gauge.unit != unit { return none }
  Measurement { value: try read_amount(feature.size), uncertainty: gauge.uncertainty }
}

spec fn size_verdict(unit: Unit, limits: Limits, feature: Feature, gauges: Gauges) -> Verdict {
  measured = measured_size(unit, feature, gauges) else return :open
  if is_refused(limits, measured.value) { return :open }
  if is_near_a_limit(limits, measured) { return :too_close }
  if allows(limits, measured.value) { :passed } else { :failed }
}

spec fn position_verdict(hole: Hole, feature: Feature, gauges: Gauges) -> Verdict {
  if hole.zone.modifier == :regardless_of_size {
    return verdict_in_zone(hole, feature, gauges, 0, 0)
  }

  size = measured_size(hole.unit, feature, gauges) else return :open
  if stands(feature.attempts, :size) { return verdict_in_zone(hole, feature, gauges, 0, 0) }
  least = least_bonus(hole.zone, hole.sizes, size)
  most = most_bonus(hole.zone, hole.sizes, size)
  verdict_in_zone(hole, feature, gauges, least, most)
}

// A position's verdict in the drawing's zone, with a bonus that's between `least` and `most`.
spec fn verdict_in_zone(
  hole: Hole,
  feature: Feature,
  gauges: Gauges,
  least: Exact,
  most: Exact,
) -> Verdict {
  x = read_amount(feature.offset_x) else return :open
  y = read_amount(feature.offset_y) else return :open
  gauge = gauges.get(feature.position_gauge) else return :open
  if gauge.unit != hole.unit { return :open }
  if is_within(Offset { x, y }, hole.zone.diameter + least - gauge.uncertainty) { return :passed }
  if is_beyond(Offset { x, y }, hole.zone.diameter + most + gauge.uncertainty) { return :failed }
  :too_close
}

spec fn note_verdict(feature: Feature) -> Verdict {
  if feature.method.is_blank() { return :open }
  match feature.answer {
    some(:conforms) => :passed
    some(:unsure) => :too_close
    some(:does_not_conform) => :failed
    none => :open
  }
}

// Whether a finding quotes the drawing's limits, and this feature's readings and gauge.
pub spec fn has_own_figures(
  finding: Finding,
  demand: Demand,
  feature: Feature,
  gauges: Gauges,
) -> Bool {
  match finding {
    :missing(_) => true
    :size(found) => demand.unit() == some(found.unit)
      and size_limits(demand) == some(found.limits)
      and measured_size(found.unit, feature, gauges) == some(found.measured)
      and gauges.get(feature.size_gauge) == found.gauge
    :position(found) => demand == :hole(found.hole)
      and read_amount(feature.offset_x) == some(found.offset.x)
      and read_amount(feature.offset_y) == some(found.offset.y)
      and gauges.get(feature.position_gauge) == found.gauge
      and found.size == size_for_bonus(found.hole, feature, gauges)
    :note(answer, method) => feature.answer == some(answer) and feature.method == method
  }
}

pub spec fn has_own_standing(standing: Standing?, aspect: Aspect, feature: Feature) -> Bool {
  match standing {
    some(it) => is_latest(it, feature.attempts, aspect)
    none => not stands(feature.attempts, aspect)
  }
}

spec fn size_limits(demand: Demand) -> Limits? {
  match demand {
    :dimension(it) => it.tolerance.limits
    :hole(hole) => Limits.between(hole.sizes)
    :note => none
  }
}

spec fn size_for_bonus(hole: Hole, feature: Feature, gauges: Gauges) -> Measurement? {
  if hole.zone.modifier == :regardless_of_size or stands(feature.attempts, :size) { return none }
  measured_size(hole.unit, feature, gauges)
}

// A hole whose size isn't a clear pass can't pass for position on a bonus, and one that's read
// outside its size limits has the very verdict that it would have without Ⓜ.
pub proof fn a_doubtful_size_never_helps_a_position(hole: Hole, feature: Feature, gauges: Gauges) {
  spec found = checks(:hole(hole), feature, gauges)
  spec without_bonus = verdict_in_zone(hole, feature, gauges, 0, 0)
  claim if found[0].verdict() != :passed and found[1].finding.verdict() == :passed {
    without_bonus == :passed
  }

  claim if measured_size(hole.unit, feature, gauges) is some(size) {
    hole.sizes.low <= size.value <= hole.sizes.high or found[1].finding.verdict() == without_bonus
  }
}

// A runout or a roughness that's too large never passes, whichever sign its gauge gives it.
pub proof fn a_sign_never_hides_a_bad_magnitude(
  dimension: Dimension,
  feature: Feature,
  gauges: Gauges,
) {
  spec verdict = checks(:dimension(dimension), feature, gauges)[0].finding.verdict()
  claim if verdict == :passed and dimension.tolerance.limits is :at_most(high) and high > 0 {
    read_amount(feature.size) is some(value) and -high < value < high
  }
}

// What's typed where no gauge shows has no verdict, whatever becomes of the limits, the units and
// the gauges. The page gives no gauge an empty id.
pub proof fn a_reading_never_gets_a_gauge_that_was_out_of_sight(
  feature: Feature,
  entry: Entry,
  unit: Unit?,
  gauges: Gauges,
  later_demand: Demand,
  later_gauges: Gauges,
) {
  require not later_gauges.has("")

  spec typed = with_entry(feature, entry, unit, gauges)
  claim every check in checks(later_demand, typed, later_gauges) {
    had_no_gauge = match (check.aspect, entry) {
      (:dimension | :size, :size(_)) => gauge_in(unit, feature.size_gauge, gauges) is none
      (:position, :offset_x(_) | :offset_y(_)) =>
        gauge_in(unit, feature.position_gauge, gauges) is none
      else => false
    }

    not had_no_gauge or check.finding.verdict() == :open
  }
}

// A place that has just been opened has no verdict, whatever gauges there are.
pub proof fn a_new_place_is_not_measured(demand: Demand, gauges: Gauges) {
  claim checks(demand, Feature {}, gauges).all(check => check.verdict() == :open)
}
