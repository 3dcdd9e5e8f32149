// Reads the numbers in a call's lines.
import ./decimals { Reading }
import ./invalid { Invalid }

// Returns none for a plant that wasn't measured.
pub fn parse_reading(word: Str) -> Reading? {
  claim if word == "NA" { succeeds and result is none } else { fails or result is not none }
  claim if succeeds and result is some(reading) {
    word.to_float() is some(number) and number == reading
  }

  claim if word.to_float() is some(number) and number.abs() <= 999_999_999_999_999.0 { succeeds }

  if word == "NA" { return none }
  if parse_number(word) is some(number) and Reading.of(number) is some(reading) { return reading }
  fail Invalid { reason: "a measurement has to be NA, or a number under 1e15 in size" }
}

pub fn parse_number(word: Str) -> F64? {
  number = try word.to_float()
  if number.is_finite() { number } else { none }
}
