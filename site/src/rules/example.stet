// A bracket that's most of the way through its inspection, for a first visit.
import time
import ./amount { Unit }
import ./demand { Demand, Dimension, Hole }
import ./gauge { Gauge }
import ./inspection { Definition, Inspection, Part }
import ./limits { Span }
import ./position { Zone }
import ./requirement { Spot }
import ./tolerance { read_tolerance }

const gauges = [
  Gauge { name: "CMM", serial: "C-02", unit: :millimeter, uncertainty: 0.006 },
  Gauge { name: "Bore gauge", serial: "B-17", unit: :millimeter, uncertainty: 0.004 },
  Gauge { name: "Caliper", serial: "K-31", unit: :millimeter, uncertainty: 0.03 },
  Gauge { name: "Protractor", serial: "P-05", unit: :degree, uncertainty: 0.1 },
  Gauge { name: "Profilometer", serial: "R-08", unit: :micrometer, uncertainty: 0.08 },
]

const bolt_holes = Hole {
  unit: :millimeter,
  sizes: Span { low: 6.6, high: 6.8 },
  nominal: 6.6,
  zone: Zone { diameter: 0.2, modifier: :at_maximum_material },
}

const sensor_bore = Hole {
  unit: :millimeter,
  sizes: Span { low: 22, high: 22.05 },
  nominal: 22,
  zone: Zone { diameter: 0.1, modifier: :regardless_of_size },
}

// Where each requirement's balloon is on bracket.svg.
const spots = [
  (2400, 660), (5580, 7360), (7040, 1860), (5760, 5550), (6730, 4860), (7510, 6040), (4470, 8770),
  (7400, 3890),
]

pub fn bracket() -> Inspection {
  var it = Inspection()
  it.part = Part {
    name: "Fan case sensor bracket",
    number: "FB-4471",
    revision: "C",
    serial: "0001",
    inspector: "R. Okafor",
    date: time.Date.of(2027, 1, 6),
  }

  it.has_example_drawing = true
  it.gauges = Map.of(gauges, gauge => (copy gauge.serial, copy gauge))

  add_dimension(edit it, "Overall length", :millimeter, "120 ±0.2", "K-31", ["120.06"])
  add_dimension(edit it, "Base thickness", :millimeter, "6 ±0.1", "K-31", ["6.08"])
  add_holes(edit it, "Bolt holes", bolt_holes, [
    ("6.720", "0.075", "-0.100"),
    ("6.680", "-0.030", "0.040"),
    ("6.650", "-0.099", "-0.073"),
    ("6.830", "0.072", "0.096"),
    ("6.700", "0.036", "0.015"),
    ("", "", ""),
  ])
  add_holes(edit it, "Sensor bore", sensor_bore, [("22.024", "0.012", "-0.016")])
  add_dimension(edit it, "Corner radii", :millimeter, "R10 ±0.5", "C-02", ["10.12", "9.94"])
  add_dimension(edit it, "Flange angle", :degree, "90 ±0.5", "P-05", ["90.2"])
  add_dimension(edit it, "Mounting face roughness", :micrometer, "1.6 max", "R-08", ["1.12"])
  note = add(edit it, "Remove all burrs and sharp edges", :note, 1)
  it.enter(note, 0, :answer(:conforms))
  it.enter(note, 0, :method("Visual, 10× loupe"))
  for at, (across, down) in spots { it.place_balloon(at + 1, Spot { across, down }) }
  it
}

fn add(edit it: Inspection, title: Str, demand: Demand, places: Int) -> Int {
  number = it.next_number()
  it.add(Definition { number, title, demand, places }) catch _ { panic("the next number is free") }
  number
}

fn add_dimension(
  edit it: Inspection,
  title: Str,
  unit: Unit,
  callout: Str,
  gauge: Str,
  readings: [Str],
) {
  tolerance = read_tolerance(callout) else panic("the example's callouts can be read")
  number = add(edit it, title, :dimension(Dimension { unit, tolerance }), readings.size)
  it.choose_gauge(number, 0, :size, gauge)
  for place, reading in readings { it.enter(number, place, :size(reading)) }
}

fn add_holes(edit it: Inspection, title: Str, hole: Hole, readings: [(Str, Str, Str)]) {
  number = add(edit it, title, :hole(hole), readings.size)
  it.choose_gauge(number, 0, :size, "B-17")
  it.choose_gauge(number, 0, :position, "C-02")
  for place, (size, x, y) in readings {
    it.enter(number, place, :size(size))
    it.enter(number, place, :offset_x(x))
    it.enter(number, place, :offset_y(y))
  }
}
