// Exact fractions, and how they're written. Halves round away from zero.
import big { Integer }

pub data Fraction { top: Integer, bottom: Integer }  // The bottom is positive.

pub fn Fraction.compare(self, other: Fraction) -> Int {
  @top.mul(other.bottom).compare(other.top.mul(@bottom))
}

pub fn Fraction.to_fixed(self, places: Size) -> Text { with_point(@rounded(places), places) }

// Writes at most this many significant digits, with no exponent and no zeros ending the decimals.
pub fn Fraction.to_significant(self, digits: Size) -> Text {
  if @top.is_zero() { return "0" }

  places = digits - 1 - @exponent()
  with_point(@rounded(places), places).without_trailing_zeros()
}

// Returns the power of ten of the first digit that isn't zero.
fn Fraction.exponent(self) -> Int {
  guess = @top.magnitude.decimal().size - @bottom.decimal().size
  Fraction { top, bottom } = @shifted(-guess)
  if top.abs().compare(bottom) >= 0 { guess } else { guess - 1 }
}

// Returns the nearest whole number once the point has moved right by `places`.
fn Fraction.rounded(self, places: Int) -> Integer {
  Fraction { top, bottom } = @shifted(places)
  top.div_rounded(bottom, :half_up) else panic("the bottom isn't zero")
}

fn Fraction.shifted(self, places: Int) -> Fraction {
  power = Integer.from_int(10).pow(places.abs())
  if places >= 0 {
    Fraction { top: @top.mul(power), bottom: @bottom }
  } else {
    Fraction { top: @top, bottom: @bottom.mul(power) }
  }
}

// Writes a whole number with its point moved left by `places`.
fn with_point(number: Integer, places: Int) -> Text {
  if places <= 0 { return number.decimal() + "0".repeat(-places) }

  digits = number.magnitude.decimal().pad_start(places + 1, '0')
  point = digits.size - places
  "{if number.negative { "-" } else { "" }}{digits[..point]}.{digits[point..]}"
}
