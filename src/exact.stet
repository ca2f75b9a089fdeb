// Numbers as they're written. Each is counted in units of a last decimal place, so adding and
// comparing them loses no digit.
import big
import decimal
import ./inp { Line }

// This is beyond any float that a modelling program could print. Without it, a short number such as
// 1e-999999999 would fill the memory.
pub const max_digits = 400

// Reads a field that has to be there. `what` names it in the failure.
pub fn number_in(line: Line, at: Int, what: Str) -> decimal.Unbounded {
  field = line.field(at, what)
  number =
    decimal.Unbounded.read(field) else fail line.invalid("the {what} isn't a number: {field}")
  (whole_digits, places) = number.size()
  if whole_digits > max_digits or places > max_digits {
    fail line.invalid("the {what} has over {max_digits} digits before or after its point")
  }

  number
}

// Digits beyond the last place are dropped.
pub fn in_units(number: decimal.Unbounded, places: Int) -> big.Integer {
  text = number.text()
  parts = decimal.split(text) else panic("a number's own text can be split")
  digits = parts.digits()
  size = digits.size + parts.scale() + places
  if size <= 0 { return big.Integer.from_int(0) }

  sign = if number.is_negative { "-" } else { "" }
  big.Integer.parse_decimal("{sign}{digits.first_bytes(size).pad_end(size, '0')}")
    else panic("these are a few digits")
}

test "a number is counted in units of the last place" {
  (text, places, expected) = each(
    ("12.5", 3, 12500),
    ("-0.07", 2, -7),
    ("12e2", 1, 12000),
    ("0.999", 2, 99),
    ("0.009", 2, 0),
    ("129.9", 0, 129),
    ("-0e999999999", 2, 0),
    ("1e-999999999", 2, 0),
  )
  number = decimal.Unbounded.read(text) else panic("it's a number")
  expect in_units(number, places).to_int() == expected
}
