// Amounts of food, as a cook writes them: "250 g", "1.5 l", or just "3" for things that are
// counted.

pub type Thousandths = Decimal(3)

// An exact number of grams, milliliters or pieces.
pub type Amount = Thousandths where it >= 0

pub table Measure | unit: Str | large_unit: Str | described: Str {
  weight          | "g"       | "kg"            | "in g or kg"
  volume          | "ml"      | "l"             | "in ml or l"
  pieces          | ""        | ""              | "by the piece, with no unit"
}

pub data Quantity { amount: Amount, measure: Measure }

const number_chars = ascii_set("0123456789.")

pub fn Quantity.parse(text: Str) -> Quantity? {
  trimmed = text.trim()
  end = trimmed.skip(0, number_chars)
  number = try Thousandths.read(trimmed[..end])
  unit = trimmed[end..].trim().lower_ascii()
  for measure in Measure.all {
    if unit == measure.unit { return Quantity { amount: try Amount.of(number), measure } }
    if unit == measure.large_unit {
      return Quantity { amount: try Amount.of(try number.mul_div(1000, 1, :down)), measure }
    }
  }

  none
}

// This never rounds, because the log is written with it.
pub fn Quantity.written(self) -> Text {
  number = @amount.text().without_trailing_zeros()
  if @measure is :pieces { return number }
  if @amount < 1000 or @amount.units % 1000 != 0 { return "{number} {@measure.unit}" }
  "{@amount.div(1000, :down).text().without_trailing_zeros()} {@measure.large_unit}"
}
