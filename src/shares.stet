// Reads a partner's share from JSON, in one of three ways:
//
// - It's exact if it's above 0, has at most six decimal places, and fits in a Share.
// - Otherwise it's rounded to the nearest millionth, if it's from 0.001 up to the largest Share.
//   That's for a script's 33.333333333333336.
// - Anything else is refused, for the reason that it isn't exact.
import json
import telescope/semester { Share, Weight }

// This takes the JSON as it was written, since a Share would refuse a long number, and a float
// would change a large one.
pub fn read_share(written: json.RawJson) -> Share fails json.Error {
  written.decode<Share>() catch not_exact {
    number = number_in(written) else fail not_exact
    if not is_safe_to_round(number) { fail not_exact }
    nearest_share(number) else fail not_exact
  }
}

// A long share is spelled as an exact one is, so it may only be in quotes if it has no exponent.
fn number_in(written: json.RawJson) -> json.Number? {
  unquoted = json.unquote(written.text()) else return json.Number.of(written.text())
  has_exponent = unquoted.lower_ascii().has('e')
  if has_exponent { none } else { json.Number.of(unquoted) }
}

// Rounding could distort a share under the first of these, and would take one from the second on
// past the largest. They aren't floats, which can't tell the largest share from one just above it.
const least_rounded = json.Number.of("0.001") else panic("it's a number")
const too_large = json.Number.of("9223372036854.7758075") else panic("it's a number")

fn is_safe_to_round(number: json.Number) -> Bool {
  against_least = number.compare(least_rounded) else return false
  against_too_large = number.compare(too_large) else return false
  against_least >= 0 and against_too_large < 0
}

// Digits that a float can't hold may not count.
fn nearest_share(number: json.Number) -> Share? {
  Share.of(try Weight.from_float(try number.float(), :half_up))
}
