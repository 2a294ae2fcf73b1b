// What an inspector has entered for one feature, at one of a requirement's places.
import ./amount { Unit }
import ./aspect { Aspect, Side }
import ./attempt { Attempt }
import ./gauge { Gauges, gauge_in }

pub table Answer   | label: Str {
  conforms         | "Conforms"
  unsure           | "Can't tell"
  does_not_conform | "Doesn't conform"
}

pub table Disposition | label: Str {
  undecided           | "Not decided"
  rework              | "Rework"
  repair              | "Repair"
  use_as_is           | "Use as is"
  scrap               | "Scrap"
}

// What's to be done about a failure. It never changes a verdict.
pub data Followup {
  record_number: Text = "",
  disposition: Disposition = :undecided,
  remarks: Text = "",
}

// Readings are kept as they were typed, so a half-typed one is never judged by an earlier value.
// A gauge is named by its id, or is "" until one is chosen. `attempts` has the closed ones, oldest
// first, and all the rest is the current attempt.
//
// Plain `followup` is the size side's, so it serves a hole's size, a dimension and a note. The
// sides' fields are saved under these names, and the methods below reach them by side.
pub data Feature {
  size: Text = "",
  size_gauge: Text = "",
  offset_x: Text = "",
  offset_y: Text = "",
  position_gauge: Text = "",
  answer: Answer? = none,
  method: Text = "",
  followup: Followup = Followup {},
  position_followup: Followup = Followup {},
  attempts: List<Attempt> = [],
}

pub fn Feature.current_attempt(self) -> Int { @attempts.size + 1 }

pub fn Feature.gauge(self, side: Side) -> edit Text {
  if side == :size { @size_gauge } else { @position_gauge }
}

pub fn Feature.followup_for(self, side: Side) -> edit Followup {
  if side == :size { @followup } else { @position_followup }
}

pub fn Feature.has_reading(self, side: Side) -> Bool {
  match side {
    :size => not @size.is_blank()
    :position => not @offset_x.is_blank() or not @offset_y.is_blank()
  }
}

pub fn Feature.has_entry_for(self, aspect: Aspect) -> Bool {
  if aspect == :note { @answer is not none } else { @has_reading(aspect.side) }
}

pub spec fn has_no_offset(feature: Feature) -> Bool {
  feature.offset_x.is_blank() and feature.offset_y.is_blank()
}

// Whether it's as a new place would be. Gauges don't count, since the page fills those in.
pub spec fn is_untouched(feature: Feature) -> Bool {
  Feature { size, size_gauge, offset_x, offset_y, position_gauge, .. } = feature
  size.is_blank()
    and has_no_offset(feature)
    and feature == Feature { size, size_gauge, offset_x, offset_y, position_gauge }
}

// One thing that an inspector types or picks for a feature.
pub type Entry =
  | size(Text)
  | offset_x(Text)
  | offset_y(Text)
  | answer(Answer?)
  | method(Text)
  | followup(Side, Followup)

// The side that this is a reading for, if it is one.
fn Entry.side_read(self) -> Side? {
  match self {
    :size(_) => Side.size
    :offset_x(_) | :offset_y(_) => Side.position
    else => none
  }
}

// The id of the gauge that a place's list shows, which is "" if it shows none.
spec fn shown_id(id: Str, unit: Unit?, gauges: Gauges) -> Text {
  if gauges.get(id) is some(gauge) and unit == some(gauge.unit) { id } else { "" }
}

pub spec fn with_entry(feature: Feature, entry: Entry, unit: Unit?, gauges: Gauges) -> Feature {
  size_gauge = shown_id(feature.size_gauge, unit, gauges)
  position_gauge = shown_id(feature.position_gauge, unit, gauges)
  match entry {
    :size(size) => Feature { ..feature, size, size_gauge }
    :offset_x(offset_x) => Feature { ..feature, offset_x, position_gauge }
    :offset_y(offset_y) => Feature { ..feature, offset_y, position_gauge }
    :answer(answer) => Feature { ..feature, answer }
    :method(method) => Feature { ..feature, method }
    :followup(:size, followup) => Feature { ..feature, followup }
    :followup(:position, position_followup) => Feature { ..feature, position_followup }
  }
}

// A reading drops a gauge that's out of sight, which would otherwise come back with its unit.
pub fn Feature.enter(edit self, entry: Entry, unit: Unit?, gauges: Gauges) {
  claim self == with_entry(old self, entry, unit, gauges)

  if entry.side_read() is some(side) and gauge_in(unit, @gauge(side), gauges) is none {
    @gauge(side) = ""
  }

  match entry {
    :size(typed) => @size = typed
    :offset_x(typed) => @offset_x = typed
    :offset_y(typed) => @offset_y = typed
    :answer(answer) => @answer = answer
    :method(typed) => @method = typed
    :followup(side, followup) => @followup_for(side) = followup
  }
}
