// Which of a feature's results is meant, and which of its fields go with that result.

// A feature has a set of fields for each side: readings, a gauge and a follow-up. Only a hole uses
// the position side, and the size side serves every other result, even a note.
pub type Side = size | position

// A hole is judged twice, for its size and for its position.
pub table Aspect | side: Side {
  dimension      | :size
  size           | :size
  position       | :position
  note           | :size
}
