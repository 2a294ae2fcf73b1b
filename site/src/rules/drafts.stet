// What's typed in a form, and how it becomes part of an inspection.
import ./amount { Unit, read_amount }
import ./demand { Demand, Dimension, Hole }
import ./gauge { Gauge }
import ./inspection { Definition }
import ./limits { Uncertainty }
import ./position { Diameter, Zone }
import ./requirement { Number, Places, Requirement, max_number, max_places }
import ./tolerance { Symbol, Tolerance, read_tolerance }

pub data Mistake { advice: Text }

pub table Kind | label: Str {
  dimension    | "Dimension"
  hole         | "Hole and position"
  note         | "Note"
}

pub data RequirementDraft {
  number: Text,
  title: Text = "",
  location: Text = "",
  kind: Kind = :dimension,
  places: Text = "1",
  unit: Unit = :millimeter,
  callout: Text = "",
  zone: Text = "",
  allows_bonus: Bool = false,
}

pub fn RequirementDraft.from(requirement: Requirement) -> RequirementDraft {
  common = RequirementDraft {
    number: "{requirement.number}",
    title: requirement.title,
    location: requirement.location,
    places: "{requirement.features.size}",
  }

  match requirement.demand {
    :dimension(it) => RequirementDraft {
      ..common,
      unit: it.unit,
      callout: it.tolerance.callout(it.unit),
    }
    :hole(hole) => RequirementDraft {
      ..common,
      kind: :hole,
      unit: hole.unit,
      callout: hole.tolerance().callout(hole.unit),
      zone: hole.unit.digits(hole.zone.diameter),
      allows_bonus: hole.zone.modifier == :at_maximum_material,
    }
    :note => RequirementDraft { ..common, kind: :note }
  }
}

// A drawing puts the number of places before a callout, as in "6X Ø6.6 +0.2/-0". Before a plain
// number, an X that's spaced in any other way may mean "by", as in the chamfer "2 X 45°".
pub fn cut_count(callout: Str) -> (Int?, Text) {
  (before, rest) = cut_at_times(callout) else return (none, callout)
  count = before.trim().to_int() else return (none, callout)
  is_spaced_as_count = before == before.trim_end() and rest.starts_with(" ")
  if rest.is_blank() or (starts_with_number(rest) and not is_spaced_as_count) {
    return (none, callout)
  }

  (count, rest)
}

fn cut_at_times(typed: Str) -> (Text, Text)? {
  text = typed.lower_ascii().replace("×", "x")
  (before, after) = text.cut('x')
  (before, try after)
}

fn starts_with_number(text: Str) -> Bool {
  text.trim().chars.first() is some('0'..='9' | '.' | '+' | '-' | '−' | '–')
}

fn is_one_size_by_another(callout: Str) -> Bool {
  (before, rest) = cut_at_times(callout) else return false
  read_amount(before) is not none and starts_with_number(rest) and cut_count(callout).0 is none
}

pub fn RequirementDraft.take_places_from(edit self, typed: Str) {
  if cut_count(typed).0 is some(count) { @places = "{count}" }
}

pub fn RequirementDraft.tolerance(self) -> Tolerance? { read_tolerance(cut_count(@callout).1) }

// Whether this is just what the form asks of each feature.
spec fn asks_for(draft: RequirementDraft, demand: Demand) -> Bool {
  match demand {
    :dimension(it) =>
      draft.kind == :dimension and draft.unit == it.unit and draft.tolerance() == some(it.tolerance)
    :hole(hole) => draft.kind == :hole
      and draft.unit == hole.unit
      and draft.tolerance() is some(tolerance)
      and tolerance.limits == :between(hole.sizes)
      and tolerance.nominal == hole.nominal
      and read_diameter(draft.zone) == some(hole.zone.diameter)
      and draft.allows_bonus == (hole.zone.modifier == :at_maximum_material)
    :note => draft.kind == :note
  }
}

spec fn symbol_of(demand: Demand) -> Symbol {
  match demand {
    :dimension(it) => it.tolerance.symbol
    :hole(_) => :diameter
    :note => :plain
  }
}

pub fn RequirementDraft.definition(self) -> Definition {
  claim if succeeds { asks_for(self, result.demand) }
  claim if succeeds { @number.trim().to_int() == some(Int(result.number)) }
  claim if succeeds { @places.trim().to_int() == some(Int(result.places)) }
  claim if succeeds {
    result.title == @title.trim() and result.location == @location.trim()
  }

  // A callout or a description for six holes never opens any other number of places.
  claim if succeeds and @kind != :note and cut_count(@callout).0 is some(count) {
    result.places == count
  }

  claim if succeeds and cut_count(@title).0 is some(count) { result.places == count }

  // A radius is never measured as a diameter, or an angle as a length.
  claim if succeeds and @kind != :note and @tolerance() is some(typed) {
    typed.symbol == :plain or symbol_of(result.demand) == typed.symbol
  }

  claim if succeeds and @kind != :note and @callout.contains("°") {
    result.demand.unit() == some(:degree)
  }

  number = Number.of(@number.trim().to_int() else 0)
    else fail Mistake { advice: "The number has to be a whole number from 1 to {max_number}." }
  if @title.is_blank() { fail Mistake { advice: "Say what this requirement is for." } }
  places = Places.of(@places.trim().to_int() else 0)
    else fail Mistake { advice: "Places has to be a whole number from 1 to {max_places}." }
  if @kind != :note and cut_count(@callout).0 is some(count) and count != places {
    fail Mistake { advice: "The callout says {count}X, but Places says {places}." }
  }

  if cut_count(@title).0 is some(count) and count != places {
    fail Mistake { advice: "The description starts with {count}X, but Places says {places}." }
  }

  Definition { number, title: @title.trim(), location: @location.trim(), demand: @demand(), places }
}

fn RequirementDraft.demand(self) -> Demand {
  if @kind == :note { return :note }
  if is_one_size_by_another(@callout) {
    fail Mistake {
      advice: "If those are two sizes, enter them as two requirements. Write a count as in 6X 25 ±0.1.",
    }
  }

  tolerance = @tolerance()
    else fail Mistake { advice: "Write the size with its tolerance, as in 25 ±0.1." }
  if @callout.contains("°") and @unit != :degree {
    fail Mistake { advice: "The callout is in degrees, but Unit says {@unit.label}." }
  }

  if @kind == :hole {
    :hole(@hole(tolerance))
  } else {
    :dimension(Dimension { unit: @unit, tolerance })
  }
}

fn RequirementDraft.hole(self, tolerance: Tolerance) -> Hole {
  if @unit is not :millimeter | :inch {
    fail Mistake { advice: "A hole is measured in mm or in inches." }
  }

  if tolerance.symbol == :radius {
    fail Mistake { advice: "Give a hole's size as a diameter, and not as a radius." }
  }

  :between(sizes) = tolerance.limits
    else fail Mistake { advice: "A hole needs both a smallest and a largest size." }
  if sizes.low <= 0 {
    fail Mistake { advice: "A hole's smallest size has to be above zero." }
  }

  diameter = read_diameter(@zone)
    else fail Mistake { advice: "The position tolerance has to be a number, zero or more." }
  if diameter == 0 and not @allows_bonus {
    fail Mistake { advice: "No hole can meet a position tolerance of zero without a bonus." }
  }

  zone = Zone {
    diameter,
    modifier: if @allows_bonus { :at_maximum_material } else { :regardless_of_size },
  }

  Hole { unit: @unit, sizes, nominal: tolerance.nominal, zone }
}

fn read_diameter(typed: Str) -> Diameter? {
  Diameter.of(try read_amount(typed.trim().strip_prefix("Ø") else typed))
}

pub data GaugeDraft { name: Text = "", serial: Text = "", unit: Unit, uncertainty: Text = "" }

pub fn GaugeDraft.from(gauge: Gauge) -> GaugeDraft {
  Gauge { name, serial, unit, uncertainty } = gauge
  GaugeDraft { name, serial, unit, uncertainty: unit.digits(uncertainty) }
}

pub fn GaugeDraft.gauge(self) -> Gauge {
  spec typed = read_amount(@uncertainty.trim().strip_prefix("±") else @uncertainty)
  claim succeeds == (not @name.is_blank() and typed is some(number) and number > 0)
  claim if succeeds {
    result.unit == @unit and (typed else 0) == result.uncertainty
  }

  if @name.is_blank() { fail Mistake { advice: "Give the gauge a name." } }
  amount = read_amount(@uncertainty.trim().strip_prefix("±") else @uncertainty)
  uncertainty = Uncertainty.of(amount else 0)
    else fail Mistake { advice: "The uncertainty has to be a number above zero, such as 0.005." }
  Gauge { name: @name.trim(), serial: @serial.trim(), unit: @unit, uncertainty }
}
