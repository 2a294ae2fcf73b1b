// Whatever is typed, the page either refuses it or reads the numbers that it has.
import ./amount { Amount, read_amount }
import ./drafts { RequirementDraft, cut_count }
import ./plain_reader { plain_amount, plain_callout }
import ./tolerance { Tolerance }

const number_keys: List<Text> = ["0", "1", "9", ".", ",", " ", "+", "-", "−", "e", "E", "_"]

const callout_keys: List<Text> = [
  "0", "3", ".", ",", " ", "+", "-", "±", "/", "°", "'", "x", "e", "R", "to", "max",
]

const callouts: List<Text> = [
  "25 ±0.1", "25+-.1", "90° +/- 0.5°", "6X Ø6.6 +0.2/-0", "12 × dia 20 −0.007 −0.020",
  "⌀0.05+.2-.1", "0 - 0.25", "6.6–6.8", "-5 TO -3", "2x R3 MAX", "1.5min", "999999 ±1",
]

// The texts that are made of this many keys, or fewer.
fn texts_of(keys: [Text], length: Int) -> List<Text> {
  var texts: List<Text> = [""]
  for _ in 0..length {
    texts = [""] + texts.flat_map(text => keys.map(key => "{text}{key}"))
  }

  texts
}

// The text with a key added, and with a character replaced or left out, in every way.
fn slips_in(text: Str, keys: [Text]) -> List<Text> {
  var slips = keys.map(key => "{text}{key}"), at: Size = 0
  for char in text.chars {
    next = at + "{char}".size
    slips.push("{text[..at]}{text[next..]}")
    for key in keys {
      slips.push("{text[..at]}{key}{text[at..]}")
      slips.push("{text[..at]}{key}{text[next..]}")
    }

    at = next
  }

  slips
}

fn misread_number(texts: [Text]) -> Text? {
  texts.first_where(typed => read_amount(typed) != plain_amount(typed))
}

fn read_by_form(callout: Str) -> (Int?, Tolerance)? {
  (cut_count(callout).0, try RequirementDraft { number: "1", callout }.tolerance())
}

fn misread_callout(texts: [Text]) -> Text? {
  texts.first_where(typed => read_by_form(typed) != plain_callout(typed))
}

test "every short number is read as it's written, or refused" {
  expect misread_number(texts_of(number_keys, 4)) == none
}

test "a long number with any one slip is read as it's written, or refused" (value: Amount) {
  expect read_amount(value.text()) == some(value)
  expect misread_number(slips_in(value.text(), number_keys)) == none
}

test "every short callout is read as it's written, or refused" {
  expect misread_callout(texts_of(callout_keys, 4)) == none
}

test "each form of callout with any one slip is read as it's written, or refused" {
  for callout in callouts {
    expect read_by_form(callout) is not none
    expect misread_callout([callout] + slips_in(callout, callout_keys)) == none
  }
}

// Each slip is chosen among those that can still be read, so the text wanders far from its start.
test "a callout with several slips is read as it's written, or refused" (
  start: u8,
  choices: [u16; 3],
) {
  var callout = callouts[start % callouts.size]
  for choice in choices {
    slips = slips_in(callout, callout_keys)
    expect misread_callout(slips) == none
    readable = slips.filter(typed => plain_callout(typed) is not none)
    callout = readable[choice % readable.size]
  }
}

test "any other text is read as it's written, or refused" (typed: Text) {
  expect misread_number([typed]) == none and misread_callout([typed]) == none
}

test "two sizes with an X between them are refused, and a count is still read" (
  first: u16,
  second: Amount,
) {
  (times, size) = (each("x", "X", "×"), "{second} max")
  for (before, after) in [(" ", " "), ("", ""), (" ", "")] {
    expect read_by_form("{first}{before}{times}{after}{size}") is none
    expect read_by_form("{first}{before}{times}{after}Ø{size}")?.0 == Int(first)
  }

  expect read_by_form("{first}{times} {size}")?.0 == Int(first)
}
