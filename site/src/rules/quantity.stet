// Reads and writes numbers as cooks do, such as "1½", "1 1/2" and "1.5".
import unicode
import ./micros { Micros, one }

data Fraction { sign: Text, top: Int, bottom: Int }

const fractions: List<Fraction> = [
  Fraction { sign: "⅛", top: 1, bottom: 8 },
  Fraction { sign: "¼", top: 1, bottom: 4 },
  Fraction { sign: "⅓", top: 1, bottom: 3 },
  Fraction { sign: "½", top: 1, bottom: 2 },
  Fraction { sign: "⅔", top: 2, bottom: 3 },
  Fraction { sign: "¾", top: 3, bottom: 4 },
]

// This is far more than any field allows, and keeps the arithmetic here from overflowing.
const max_digits = 9

pub fn parse(typed: Str) -> Micros? {
  var text = Text(typed)
  for fraction in fractions {
    text = text.replace(fraction.sign, " {fraction.top}/{fraction.bottom} ")
  }

  match text.words().list() {
    [word] => if word.has('/') { parse_fraction(word) } else { parse_decimal(word) }
    [whole, fraction] => (try parse_digits(whole)) * one + try parse_fraction(fraction)
    else => none
  }
}

// The number that a text starts with. `written` has all that could belong to it, and any spaces
// around that.
pub data Leading { value: Micros, written: Str, rest: Str }

pub fn leading(text: Str) -> Leading? {
  (written, rest) =
    unicode.split_prefix_where(text, it => it.is_digit() or " .,/⅛¼⅓½⅔¾".contains("{it}"))

  // The number in "2% milk" is a part of its name.
  if rest.starts_with("%") { return none }
  Leading { value: try parse(written), written, rest }
}

fn parse_digits(text: Str) -> Micros? {
  if text.size > max_digits { return none }
  Micros.of(try text.parse_digits(10))
}

fn parse_fraction(text: Str) -> Micros? {
  (top, some(bottom)) = text.cut('/') else return none
  divisor = try parse_digits(bottom)
  if divisor == 0 { return none }
  (try parse_digits(top)) * one / divisor
}

fn parse_decimal(typed: Str) -> Micros? {
  text = without_comma(typed)
  (whole, some(places)) = text.cut('.') else return (try parse_digits(text)) * one
  if text == "." or not places.bytes.all(byte => byte.is_digit()) { return none }
  (try parse_digits("0{whole}")) * one + try parse_digits("{places}000000".first_bytes(6))
}

// The comma in "1,250" marks thousands, as it does where the page shows a number. The ones in "1,5"
// and "0,250" can only be decimal marks.
fn without_comma(text: Str) -> Text {
  (before, some(after)) = text.cut(',') else return text
  marks_thousands = after.cut('.').0.size == 3 and before is not "" | "0"
  if marks_thousands { "{before}{after}" } else { "{before}.{after}" }
}

// Uses a fraction's sign if there's one for this quantity.
pub fn fraction_text(quantity: Micros) -> Text {
  fraction = fractions.first_where(it => it.top * one / it.bottom == quantity % one)
    else return micros.exact_text(quantity)

  if quantity < one { fraction.sign } else { "{quantity / one}{fraction.sign}" }
}
