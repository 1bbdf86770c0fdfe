// Writing and reading lengths. Everything is worked out in centimetres, whichever units are shown.
import json { Json }

pub table Units | label: Str | example: Str {
  metric        | "Metres"   | "4.8 m"
  imperial      | "Feet"     | "15 ft 9 in"
}

pub Units is Json

fn nearest_inch(cm: Int) -> Int { (cm * 100 + 127) / 254 }

fn metres(cm: Int) -> Text { "{cm / 100}.{(cm % 100).zero_pad(2)} m" }

fn feet(inches: Int) -> Text {
  if inches < 12 { "{inches} in" } else { "{inches / 12} ft {inches % 12} in" }
}

// What a tape measure would read.
pub fn Units.length(self, cm: Int) -> Text { @between(0, cm) }

// Each end is rounded before subtracting, so that the distances add up to the marks in inches too.
pub fn Units.between(self, from: Int, to: Int) -> Text {
  match self {
    :metric => metres(to - from)
    :imperial => feet(nearest_inch(to) - nearest_inch(from))
  }
}

// A shortfall is rounded up, so that it never reads as less than it is.
pub fn Units.shortfall(self, cm: Int) -> Text { @amount(cm, inches: (cm * 100).ceil_div(254)) }

// So is a size that she needs, so that typing it in is always enough.
pub fn Units.at_least(self, cm: Int) -> Text { @shortfall(cm) }

// What's left over is rounded down, so that it never reads as more than it is.
pub fn Units.spare(self, cm: Int) -> Text { @amount(cm, inches: cm * 100 / 254) }

// So is an upper limit, so that typing it in is never too much.
pub fn Units.at_most(self, cm: Int) -> Text { @spare(cm) }

fn Units.amount(self, cm: Int, inches: Int) -> Text {
  match self {
    :metric => if cm < 100 { "{cm} cm" } else { metres(cm) }
    :imperial => feet(inches)
  }
}

// Reads a typed length as centimetres. It rounds down, so a room is never taken to be larger than
// it is. A unit that's written out is obeyed, and a bare number is in these units.
pub fn Units.read(self, typed: Str) -> Int? {
  text = without_commas(with_metric_symbols(typed.trim().lower_ascii()))
  if text.strip_suffix("mm") is some(number) { return try thousandths(number) / 10_000 }
  if text.strip_suffix("cm") is some(number) { return try thousandths(number) / 1000 }
  if text.strip_suffix("m") is some(number) { return try thousandths(number) / 10 }
  if self == :metric and text.bytes.all(c => c.is_digit() or c is '.' | ' ') {
    return try thousandths(text) / 10
  }

  try thousandths_of_an_inch(text) * 254 / 100_000
}

fn with_metric_symbols(text: Str) -> Text {
  singular = text.replace("meter", "metre").replace("metres", "metre")
  singular.replace("millimetre", "mm").replace("centimetre", "cm").replace("metre", "m")
}

// A comma is a decimal point, except before the last three digits of whole millimetres.
fn without_commas(text: Str) -> Text {
  (thousands, rest) = (text.strip_suffix("mm") else "").trim().cut(',')
  marks_thousands =
    is_digits(thousands) and rest is some(last) and is_digits(last) and last.size == 3
  text.replace(",", if marks_thousands { "" } else { "." })
}

fn is_digits(text: Str) -> Bool { not text.is_empty() and text.bytes.all(c => c.is_digit()) }

fn thousandths_of_an_inch(typed: Str) -> Int? {
  var text: Text = typed
  for word in ["feet", "foot", "ft", "’", "′"] { text = text.replace(word, "'") }
  for word in ["inches", "inch", "in", "”", "\u{2033}", "''"] { text = text.replace(word, "\"") }

  (number, ends_in_inches) = (text.strip_suffix("\"") else text, text.ends_with("\""))
  if thousandths(number) is some(alone) {
    return if ends_in_inches { alone } else { alone * 12 }
  }

  (whole_feet, rest) = number.cut(if number.has('\'') { '\'' } else { ' ' })
  after_feet = try rest
  inches = if after_feet.is_blank() { 0 } else { try thousandths(after_feet) }

  // "15 ft 90" is more likely a slip than 22 ft 6 in.
  if inches >= 12_000 { return none }
  try thousandths(whole_feet) * 12 + inches
}

// A float would read 4.35 m as a little under 435 cm, so the digits are read exactly.
fn thousandths(text: Str) -> Int? {
  (whole, rest) = text.trim().cut('.')
  fraction = rest else ""
  if whole.size > 9 or not fraction.bytes.all(c => c.is_digit()) { return none }
  try whole.parse_digits(10) * 1000 + try "{fraction}000".first_bytes(3).parse_digits(10)
}
