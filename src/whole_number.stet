// The numbers by which clients name a fit or a batch. An Int input would get 400 if it's too large,
// where a whole number that names nothing has to get 404.
import error

// Takes 1.0 for 1, as a label does. A number too large for an Int becomes the nearest Int, which is
// also past every fit and batch.
pub fn parse(text: Str) -> Int? {
  (whole, fraction) = text.cut('.')
  digits = whole.trim_prefix("-")
  if digits.is_empty() or not digits.bytes.all(byte => byte.is_digit()) { return none }
  if fraction is some(zeros) and (zeros.is_empty() or zeros.bytes.any(byte => byte != '0')) {
    return none
  }

  whole.to_int() else if whole.starts_with("-") { Int.min_value() } else { Int.max_value() }
}

// The same, but refuses anything else with 400.
pub fn read(field: Str, text: Str) -> Int {
  error.check_field(field, parse(text), "must be a whole number")
}

expect parse("12") == 12 and parse("-1") == -1 and parse("1.00") == 1
expect parse("99999999999999999999") == Int.max_value()
expect parse("-99999999999999999999") == Int.min_value()
expect parse(each("", "-", "--1", "x", "1.5", "1.", ".0", "1e3", " 1", `"1"`, "null")) is none
