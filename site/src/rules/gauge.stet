import json { Json }
import ./amount { Unit }
import ./limits { Uncertainty }

pub data Gauge { name: Text, serial: Text = "", unit: Unit, uncertainty: Uncertainty }
Gauge is Json

// An inspection's gauges, by their ids.
pub type Gauges = Map<Text, Gauge>

// A gauge's uncertainty means nothing in another unit, so such a gauge counts as none.
pub fn gauge_in(unit: Unit?, id: Str, gauges: Gauges) -> Gauge? {
  found = try gauges.get(id)
  if some(found.unit) == unit { found } else { none }
}

pub fn Gauge.label(self) -> Text {
  if @serial.is_empty() { @name } else { "{@name} {@serial}" }
}

pub fn Gauge.label_with_uncertainty(self) -> Text { "{@label()} (±{@unit.show(@uncertainty)})" }
