expect read_amount(" 6.65 ") == some(6.65)
expect read_amount(".005") == some(0.005)
expect read_amount("−0.02") == some(-0.02)

test "what isn't plainly a number is refused, and nothing is rounded" {
  expect read_amount(each("", "-", ".", "6,65", "6e2", "6.6.5", "6 mm", "0.1234567", "1000001"))
    is none
}

expect Unit.millimeter.show(6.6) == "6.600 mm"
expect Unit.millimeter.show(-0.00125) == "−0.00125 mm"
expect Unit.degree.show(90) == "90.00°"
expect Unit.microinch.show(120) == "120 µin"

test "an amount reads back as it's shown" (unit: Unit, value: Amount) {
  expect read_amount(unit.digits(value)) == some(value)
}
