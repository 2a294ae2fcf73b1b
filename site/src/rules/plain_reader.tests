// A slow, plain reader of numbers and callouts, for tests to compare the page's readers with. It
// goes from left to right and works out each digit itself, so that it shares no mistake with them.
import ./amount { Amount, Exact }
import ./limits { Span }
import ./tolerance { Symbol, Tolerance }

data Figure { value: Amount, sign: Text, is_after_space: Bool }

type Token = figure(Figure) | symbol(Symbol) | either_way | dash | slash | to | max | min

const words: List<(Text, Token)> = [
  ("±", :either_way), ("+-", :either_way), ("+/-", :either_way), ("-", :dash), ("/", :slash),
  ("to", :to), ("max", :max), ("min", :min), ("r", :symbol(:radius)), ("dia", :symbol(:diameter)),
  ("Ø", :symbol(:diameter)), ("ø", :symbol(:diameter)), ("⌀", :symbol(:diameter)),
]

const spaces = ascii_set(" \t\n\r\u{c}")
const digits = ascii_set("0123456789")
const digits_and_point = ascii_set("0123456789.")

fn sign_at(text: Str, at: Size) -> Text {
  if text.get(at) is some('+' | '-') { text[at..at + 1] } else { "" }
}

pub fn plain_amount(typed: Str) -> Amount? {
  text = typed.trim().replace("−", "-")
  sign = sign_at(text, 0)
  if not text.bytes.any(byte => digits.has(byte)) { return none }
  var millionths = 0, weight = 1_000_000, is_fraction = false
  for byte in text.bytes[sign.size..] {
    if byte == '.' and not is_fraction {
      is_fraction = true
      continue
    }

    if not digits.has(byte) { return none }
    digit = Int(byte - '0')
    if is_fraction { weight /= 10 } else { millionths *= 10 }
    millionths += digit * weight
    if (weight == 0 and digit != 0) or millionths > 1_000_000_000_000 { return none }
  }

  Amount.of(Exact.units(if sign == "-" { -millionths } else { millionths }))
}

fn tokens_in(typed: Str) -> List<Token>? {
  text = typed.lower_ascii().replace("−", "-").replace("–", "-")
  var tokens = List<Token>(), end: Size = 0
  loop {
    start = text.bytes.skip(end, spaces)
    if start == text.size { return tokens }
    (sign, is_after_space) = (sign_at(text, start), start > end)
    end = text.bytes.skip(start + sign.size, digits_and_point)
    if end > start + sign.size {
      tokens.push(:figure(Figure {
        value: try plain_amount(text[start..end]),
        sign,
        is_after_space,
      }))

      next = text.bytes.skip(end, spaces)
      if text[next..].starts_with("°") { end = next + "°".size }
    } else {
      (word, token) = try words.first_where(it => text[start..].starts_with(it.0))
      tokens.push(token)
      end = start + word.size
    }
  }
}

pub fn plain_tolerance(typed: Str) -> Tolerance? {
  tokens = try tokens_in(typed)
  if tokens.first() is some(:symbol(symbol)) {
    return Tolerance { ..try meaning(tokens[1..]), symbol }
  }

  meaning(tokens)
}

// Every form that a tolerance can take.
fn meaning(tokens: [Token]) -> Tolerance? {
  match tokens {
    [:figure(a), :max] => Tolerance { limits: :at_most(a.value) }
    [:figure(a), :min] => Tolerance { limits: :at_least(a.value) }
    [:figure(a), :to, :figure(b)] => between(a.value, b.value)
    [:figure(a), :dash, :figure(b)] if a.sign == "" and b.sign == "" => between(a.value, b.value)
    [:figure(a), :figure(b)] if a.sign == "" and b.sign == "-" and not b.is_after_space =>
      between(a.value, -b.value)
    [:figure(a), :either_way, :figure(b)] if b.sign == "" =>
      between(a.value - b.value, a.value + b.value, nominal: a.value)
    [:figure(a), :figure(b), :figure(c)] | [:figure(a), :figure(b), :slash, :figure(c)] => {
      if b.sign == "" or c.sign == "" { return none }
      (one, other) = (a.value + b.value, a.value + c.value)
      between(one, other, nominal: a.value) else between(other, one, nominal: a.value)
    }
    else => none
  }
}

fn between(low: Exact, high: Exact, nominal: Amount? = none) -> Tolerance? {
  if not (-1_000_000 <= low < high and high <= 1_000_000) { return none }
  Tolerance { limits: :between(Span { low, high }), nominal }
}

// A callout's count, if it has one, and its tolerance.
pub fn plain_callout(typed: Str) -> (Int?, Tolerance)? {
  text = typed.trim()
  end = text.bytes.skip(sign_at(text, 0).size, digits)
  for times in ["x", "X", "×"] {
    rest = text[end..].trim().strip_prefix(times) else continue
    tolerance = try plain_tolerance(rest)

    // In "2 X 45°" and "10x20", the X means "by".
    if tolerance.symbol == :plain and not text[end..].starts_with("{times} ") { return none }
    return (some(try text[..end].to_int()), tolerance)
  }

  (none, try plain_tolerance(text))
}
