import time
import ./attempt { Closing, Why }
import ./example
import ./inspection { Inspection }

// Measures a place again, and gives the lines of the attempt that this closes.
fn close(edit bracket: Inspection, number: Int, place: Size, why: Why = :rechecked) -> List<Text> {
  date = time.Date.of(2027, 1, 8) else panic("it's a date")
  bracket.measure_again(number, place, Closing { why, date })
  closed = bracket.requirements[number - 1].features[place].attempts.last() else panic("it closed")
  closed.results.map(kept => line(closed, kept))
}

test "a hole's results have their readings, limits and gauges" {
  var bracket = example.bracket()
  expect close(edit bracket, 3, 0) == [
    "Size: 6.720 mm against 6.600 to 6.800 mm · Bore gauge B-17 (±0.004 mm)",
    "Position: Ø0.250 mm against Ø0.320 mm max · X 0.075, Y −0.100 · CMM C-02 (±0.006 mm)",
  ]
}

test "a reading that had no verdict is kept too, with its limits and any gauge" {
  var bracket = example.bracket()
  bracket.enter(3, 5, :size("6.7"))
  bracket.enter(3, 5, :offset_x("0.01"))
  bracket.enter(3, 5, :offset_y("0,02"))
  expect close(edit bracket, 3, 5, why: :reworked)[1]
    == "Position: (none) against Ø0.200 mm max, before any bonus · X 0.010, Y “0,02” · CMM C-02 (±0.006 mm)"
  bracket.remove_gauge("B-17")
  expect close(edit bracket, 4, 0, why: :reworked)[0]
    == "Size: 22.024 mm against 22.000 to 22.050 mm"
}

test "an attempt that was closed while only an earlier failure stood has what there was" {
  var bracket = example.bracket()
  bracket.enter(7, 0, :size("2"))
  _ = close(edit bracket, 7, 0)
  bracket.enter(7, 0, :size("-1.1"))
  expect close(edit bracket, 7, 0, why: :reworked)
    == ["−1.10 µm against 1.60 µm max · Profilometer R-08 (±0.08 µm)"]
  bracket.enter(8, 0, :answer(:does_not_conform))
  expect close(edit bracket, 8, 0) == ["Answer: Doesn't conform · Visual, 10× loupe"]
  expect close(edit bracket, 8, 0) == ["Answer: (none) · Visual, 10× loupe"]
  bracket.enter(8, 0, :answer(:conforms))
  bracket.enter(8, 0, :method(""))
  expect close(edit bracket, 8, 0, why: :reworked) == ["Answer: Conforms"]
}

test "a line has no dash for how a note was checked, even one that was typed" {
  var bracket = example.bracket()
  bracket.enter(8, 0, :method("–"))
  expect close(edit bracket, 8, 0) == ["Answer: Conforms"]
}
