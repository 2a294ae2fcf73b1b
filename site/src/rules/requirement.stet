// A numbered requirement from the drawing, with a feature for each place that it covers.
import json { Json }
import ./demand { Demand }
import ./feature { Feature }

pub const max_number = 9999
pub const max_places = 500

pub type Number = Int where 1 <= it <= max_number
pub type Places = Int where 1 <= it <= max_places

pub const spot_scale = 10_000

// Where a balloon is on the drawing, from its top left corner, with `spot_scale` as the far edge.
pub data Spot { across: Int, down: Int } where 0 <= across <= spot_scale and 0 <= down <= spot_scale

pub data Requirement {
  key number: Number,
  title: Text,
  location: Text = "",
  demand: Demand,
  features: List<Feature>,
  spot: Spot? = none,
} where 1 <= features.size <= max_places

Requirement is Json

// Says which place is meant: its requirement's number and title, and which of how many it is.
// `index` counts from 0.
pub data Place { number: Number, title: Text, index: Size, count: Size }

pub fn Requirement.place(self, index: Size) -> Place {
  Place { number: @number, title: @title, index, count: @features.size }
}
