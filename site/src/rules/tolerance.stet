// A dimension and its tolerance, read as a drawing writes them.
import json { Json }
import ./amount { Amount, Exact, Unit, read_amount }
import ./limits { Limits, Span }

// `nominal` is none if the drawing gives only limits. It can be outside them, as in a press fit.
pub data Tolerance { limits: Limits, nominal: Amount? = none, symbol: Symbol = :plain }
Tolerance is Json

pub table Symbol | sign: Str {
  plain          | ""
  diameter       | "Ø"
  radius         | "R"
}

// Reads "25 ±0.1", "Ø6.6 +0.2/-0", "6.6 - 6.8", "R3 max" or "1.5 min".
pub fn read_tolerance(typed: Str) -> Tolerance? {
  text = typed.trim().lower_ascii().replace("−", "-").replace("–", "-")
  (symbol, rest) = cut_symbol(text)
  tolerance = try read_numbers(rest.replace("+/-", "±").replace("+-", "±").trim())
  Tolerance { ..tolerance, symbol }
}

fn cut_symbol(text: Str) -> (Symbol, Str) {
  for spelling in ["Ø", "ø", "⌀", "dia"] {
    if text.strip_prefix(spelling) is some(rest) { return (:diameter, rest) }
  }

  if text.strip_prefix("r") is some(rest) { (:radius, rest) } else { (:plain, text) }
}

fn read_numbers(text: Str) -> Tolerance? {
  if text.strip_suffix("max") is some(high) {
    return Tolerance { limits: :at_most(try read_figure(high)) }
  }

  if text.strip_suffix("min") is some(low) {
    return Tolerance { limits: :at_least(try read_figure(low)) }
  }

  if text.cut_text("±") is (nominal, some(rest)) {
    either_way = try read_unsigned(rest)
    return around(try read_figure(nominal), either_way, -either_way)
  }

  read_deviations(text) else read_range(text)
}

// Reads "6.6 +0.2/-0" or "20 -0.007 -0.020". Each deviation has to have its sign.
fn read_deviations(text: Str) -> Tolerance? {
  (rest, second) = try cut_at_last_sign(text)
  (nominal, first) = try cut_at_last_sign(rest.strip_suffix("/") else rest)
  around(try read_figure(nominal), try read_figure(first), try read_figure(second))
}

fn cut_at_last_sign(text: Str) -> (Str, Str)? {
  at = try text.bytes.find_last_where(byte => byte is '+' | '-')
  (text[..at].trim(), text[at..])
}

// Reads "6.6 - 6.8" or "6.6 to 6.8". The smaller has to come first.
fn read_range(text: Str) -> Tolerance? {
  (first, second) = if text.contains("to") { text.cut_text("to") } else { cut_at_dash(text) }
  (low, high) = (try read_figure(first), try read_figure(try second))
  if low >= high { return none }
  Tolerance { limits: :between(Span { low, high }) }
}

// The dash in "0 -0.1" or "+0.1-0.2" is a deviation's sign, and doesn't make a range.
fn cut_at_dash(text: Str) -> (Str, Str?) {
  is_sign = text.has('+') or (text.contains(" -") and not text.contains("- "))
  if is_sign { (text, none) } else { text.cut('-') }
}

// A degree sign may end a number. Inside one it's refused, since "0°30" is half a degree and
// not 30.
fn read_figure(text: Str) -> Amount? { read_amount(text.trim().strip_suffix("°") else text) }

fn read_unsigned(text: Str) -> Amount? {
  if text.has('-') or text.has('+') { none } else { read_figure(text) }
}

fn around(nominal: Amount, one: Amount, other: Amount) -> Tolerance? {
  low = try Amount.of(nominal + min(one, other))
  high = try Amount.of(nominal + max(one, other))
  if low >= high { return none }
  Tolerance { limits: :between(Span { low, high }), nominal }
}

pub fn Tolerance.callout(self, unit: Unit) -> Text {
  numbers = match (@limits, @nominal) {
    (:between(span), some(nominal)) => "{unit.digits(nominal)} {deviations(span, nominal, unit)}"
    else => limits_text(@limits, unit)
  }

  "{@symbol.sign}{numbers}"
}

pub fn Tolerance.callout_with_unit(self, unit: Unit) -> Text {
  if @limits is :between(_) { return "{@callout(unit)} {unit.label}" }
  "{@symbol.sign}{limits_with_unit(@limits, unit)}"
}

fn deviations(span: Span, nominal: Amount, unit: Unit) -> Text {
  (upper, lower) = (span.high - nominal, span.low - nominal)
  if upper == -lower { return "±{unit.digits(upper)}" }
  upper_sign = if upper >= 0 { "+" } else { "−" }
  lower_sign = if lower > 0 { "+" } else { "−" }
  "{upper_sign}{unit.digits(upper.abs())}/{lower_sign}{unit.digits(lower.abs())}"
}

fn limits_text(limits: Limits, unit: Unit) -> Text {
  match limits {
    :between(span) => "{unit.digits(span.low)} to {unit.digits(span.high)}"
    :at_most(high) => "{unit.digits(high)} max"
    :at_least(low) => "{unit.digits(low)} min"
  }
}

pub fn limits_with_unit(limits: Limits, unit: Unit) -> Text {
  match limits {
    :between(_) => "{limits_text(limits, unit)} {unit.label}"
    :at_most(high) => "{unit.show(high)} max"
    :at_least(low) => "{unit.show(low)} min"
  }
}
