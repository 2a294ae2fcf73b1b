// Turns what was entered for one feature into what was found.
import ./amount { Unit, read_amount }
import ./gauge { Gauge, Gauges }
import ./limits { Limits, Measurement, allows, is_near_a_limit }
import ./position { Bonus, Offset, is_within, no_bonus }
import ./requirement { Answer, Demand, Feature, Hole }
import ./verdict { Verdict }

// What's needed before there can be a verdict.
pub type Gap = reading | unreadable | gauge | hole_size | answer | method

pub data SizeFinding { unit: Unit, limits: Limits, measured: Measurement, gauge: Gauge }

// `size` is none if the hole's size makes no difference to its zone.
pub data PositionFinding { hole: Hole, size: Measurement?, offset: Offset, gauge: Gauge }

pub type Finding =
  | missing(Gap)
  | size(SizeFinding)
  | position(PositionFinding)
  | note(answer: Answer, method: Text)

// A hole is judged twice, for its size and for its position.
pub type Aspect = dimension | size | position | note

pub data Check { aspect: Aspect, finding: Finding }

pub fn PositionFinding.bonus(self) -> Bonus {
  if @size is some(size) { @hole.zone.bonus(@hole.sizes, size) } else { no_bonus }
}

pub fn PositionFinding.verdict(self) -> Verdict {
  @hole.zone.judge(@bonus(), @offset, @gauge.uncertainty)
}

pub fn Finding.verdict(self) -> Verdict {
  match self {
    :missing(_) => :open
    :size(found) => found.limits.judge(found.measured)
    :position(found) => found.verdict()
    :note(:conforms, _) => :passed
    :note(:unsure, _) => :too_close
    :note(:does_not_conform, _) => :failed
  }
}

// A gauge's uncertainty means nothing in another unit, so such a gauge counts as none.
fn gauge_in(unit: Unit, id: Str, gauges: Gauges) -> Gauge? {
  found = try gauges.get(id)
  if found.unit == unit { found } else { none }
}

fn find_size(unit: Unit, limits: Limits, feature: Feature, gauges: Gauges) -> Finding {
  value = read_amount(feature.size) else return :missing(gap_in(feature.size))
  gauge = gauge_in(unit, feature.size_gauge, gauges) else return :missing(:gauge)
  measured = Measurement { value, uncertainty: gauge.uncertainty }
  :size(SizeFinding { unit, limits, measured, gauge })
}

fn find_position(hole: Hole, hole_size: Finding, feature: Feature, gauges: Gauges) -> Finding {
  x = read_amount(feature.offset_x) else return :missing(gap_in(feature.offset_x))
  y = read_amount(feature.offset_y) else return :missing(gap_in(feature.offset_y))
  gauge = gauge_in(hole.unit, feature.position_gauge, gauges) else return :missing(:gauge)
  size: Measurement? = match (hole.zone.modifier, hole_size) {
    (:regardless_of_size, _) => none
    (:at_maximum_material, :size(found)) => found.measured
    else => return :missing(:hole_size)
  }

  :position(PositionFinding { hole, size, offset: Offset { x, y }, gauge })
}

fn gap_in(typed: Str) -> Gap {
  if typed.is_blank() { :reading } else { :unreadable }
}

pub fn checks(demand: Demand, feature: Feature, gauges: Gauges) -> List<Check> {
  claim result.size == if demand is :hole(_) { 2 } else { 1 }
  claim result.all(check => check.finding.verdict() == :passed)
    == is_clear_pass(demand, feature, gauges)

  match demand {
    :dimension(dimension) => {
      finding = find_size(dimension.unit, dimension.tolerance.limits, feature, gauges)
      [Check { aspect: :dimension, finding }]
    }
    :hole(hole) => {
      size = find_size(hole.unit, :between(hole.sizes), feature, gauges)
      position = find_position(hole, size, feature, gauges)
      [Check { aspect: :size, finding: size }, Check { aspect: :position, finding: position }]
    }
    :note => [Check { aspect: :note, finding: find_note(feature) }]
  }
}

fn find_note(feature: Feature) -> Finding {
  answer = feature.answer else return :missing(:answer)
  if feature.method.is_blank() { :missing(:method) } else { :note(answer, feature.method) }
}

// All that it takes for a feature to pass, from what was typed for it alone.
pub spec fn is_clear_pass(demand: Demand, feature: Feature, gauges: Gauges) -> Bool {
  match demand {
    :dimension(it) => has_clear_size(it.unit, it.tolerance.limits, feature, gauges)
    :hole(hole) => has_clear_size(hole.unit, :between(hole.sizes), feature, gauges)
      and has_clear_position(hole, feature, gauges)
    :note => feature.answer == some(:conforms) and not feature.method.is_blank()
  }
}

spec fn has_clear_size(unit: Unit, limits: Limits, feature: Feature, gauges: Gauges) -> Bool {
  value = read_amount(feature.size) else return false
  gauge = gauges.get(feature.size_gauge) else return false
  measured = Measurement { value, uncertainty: gauge.uncertainty }
  gauge.unit == unit and allows(limits, value) and not is_near_a_limit(limits, measured)
}

spec fn has_clear_position(hole: Hole, feature: Feature, gauges: Gauges) -> Bool {
  value = read_amount(feature.size) else return false
  size_gauge = gauges.get(feature.size_gauge) else return false
  x = read_amount(feature.offset_x) else return false
  y = read_amount(feature.offset_y) else return false
  gauge = gauges.get(feature.position_gauge) else return false
  bonus = hole.zone.bonus(hole.sizes, Measurement { value, uncertainty: size_gauge.uncertainty })
  gauge.unit == hole.unit
    and is_within(Offset { x, y }, hole.zone.diameter + bonus.least - gauge.uncertainty)
}
