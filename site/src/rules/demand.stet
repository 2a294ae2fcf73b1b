// What the drawing asks of each feature that a requirement covers.
import ./amount { Amount, Unit }
import ./limits { Span }
import ./position { Zone }
import ./tolerance { Tolerance }

pub data Dimension { unit: Unit, tolerance: Tolerance }
pub data Hole { unit: Unit, sizes: Span, nominal: Amount? = none, zone: Zone }

// A note is checked without measuring.
pub type Demand = dimension(Dimension) | hole(Hole) | note

pub fn Demand.unit(self) -> Unit? {
  match self {
    :dimension(dimension) => dimension.unit
    :hole(hole) => hole.unit
    :note => none
  }
}

// What one of its features is called.
pub fn Demand.noun(self) -> Text {
  if self is :hole(_) { "Hole" } else { "Place" }
}

pub fn Hole.tolerance(self) -> Tolerance {
  Tolerance { limits: :between(@sizes), nominal: @nominal, symbol: :diameter }
}
