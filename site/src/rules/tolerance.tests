fn limits_of(typed: Str) -> Text {
  tolerance = read_tolerance(typed) else return "refused"
  limits_text(tolerance.limits, :millimeter)
}

test "each way of writing a tolerance gives the same limits" {
  typed = each(
    "25 ±0.1",
    "25+-.1",
    "25 +/- 0.1",
    "25° ± 0.1°",
    "24.9-25.1",
    "24.9 TO 25.1",
    "Ø24.9 +0.2/-0",
    "dia 25.1 +0 −0.2",
    "R25 -0.1 / +0.1",
  )
  expect limits_of(typed) == "24.900 to 25.100"
}

expect limits_of("20 -0.007/-0.020") == "19.980 to 19.993"
expect limits_of("20 +0.035/+0.022") == "20.022 to 20.035"
expect limits_of("-5 ±0.5") == "−5.500 to −4.500"
expect limits_of("0.1 ±0.2") == "−0.100 to 0.300"
expect limits_of("R3 MAX") == "3.000 max"
expect limits_of("1.5min") == "1.500 min"

test "a tolerance that's missing, half typed or backward is refused" {
  typed = each(
    "",
    "25",
    "25 ±",
    "25 ±0",
    "25 ±-0.1",
    "25 +0.1",
    "25 -0.1",
    "25 +0.1/",
    "25.1 to 24.9",
    "max",
    "1/4",
    "25,0 ±0,1",
    "±0.1",
    "+0.1/-0.2",
    "1000000 ±1",
  )
  expect limits_of(typed) == "refused"
}

test "a minus sign isn't taken for the dash in a range" {
  expect limits_of(each("0 -0.1", "0.05 −0.1", "+0.1 -0.2", "+0.1-0.2", "0-+0.1")) == "refused"
  expect limits_of(each("0-0.1", "0 - 0.1", "0 – 0.1", "0 to +0.1")) == "0.000 to 0.100"
}

test "degrees and minutes aren't run together into one number" {
  expect limits_of(each("45 ±0°30", "1°30 ±1", "45°30 min", "44°30 to 45°30")) == "refused"
}

test "any number may end in a degree sign" {
  expect limits_of(each("45° +1°/-1°", "44°-46°", "44 ° to 46 °")) == "44.000 to 46.000"
  expect limits_of("45° max") == "45.000 max"
}

expect read_tolerance("⌀6.6+.2-0")?.callout(:millimeter) == "Ø6.600 +0.200/−0.000"

// The form for changing a requirement starts from its callout, so nothing may be lost in that.
test "a callout reads back as itself" (
  nominal: Amount,
  one: Amount,
  other: Amount,
  symbol: Symbol,
  unit: Unit,
) {
  deviated = around(nominal, one, other) else return
  for plain in [
    deviated,
    Tolerance { limits: deviated.limits },
    Tolerance { limits: :at_most(one) },
    Tolerance { limits: :at_least(one) },
  ] {
    tolerance = Tolerance { ..plain, symbol }
    expect read_tolerance(tolerance.callout(unit)) == some(tolerance)
  }
}
