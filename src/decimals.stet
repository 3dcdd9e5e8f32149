// Rounds a trait's readings to whole numbers, which keep 15 digits of the largest.

pub const max_digits = 999_999_999_999_999
const max_scale = 1e22  // the largest power of ten that a float holds exactly

// A measurement as it was sent.
pub type Reading = F64 where it.abs() <= F64(max_digits)

// A reading with its decimal point moved to the right, and rounded there.
pub type Digits = Int where -max_digits <= it <= max_digits

// Each plant's digits, and the power of ten that every reading was multiplied by.
pub data Rounded { digits: List<Digits?>, scale: F64 }

// Returns true if rounding at 22 places, the most that `round` keeps, would change a reading
// and leave even the largest with under 8 digits.
pub fn are_too_small(readings: [Reading?]) -> Bool {
  numbers = readings.filter_map(reading => reading)
  numbers.all(number => number.abs() < 1e-15)
    and numbers.any(number => (number * max_scale).round() / max_scale != number)
}

// Moves the decimal point of every reading by the same number of places, and rounds it there.
pub fn round(readings: [Reading?]) -> Rounded {
  claim result.digits.size == readings.size
  claim every plant, reading in readings { (result.digits[plant] is none) == (reading is none) }

  // Each plant gets its own reading, times one scale for all, rounded to the nearest whole number.
  claim result.scale == decimal_scale(readings)
  claim every plant, reading in readings {
    if reading is some(number) and result.digits[plant] is some(digits) {
      F64(digits) == (number * decimal_scale(readings)).round()
    }
  }

  // A measurement comes out as zero only if it's too small to show beside the others.
  claim every plant, reading in readings {
    if reading is some(number) and result.digits[plant] is some(0) {
      number.abs() < 1e-22
        or any other in readings { other is some(large) and number.abs() < 1e-14 * large.abs() }
    }
  }

  scale = decimal_scale(readings)
  Rounded {
    digits: readings.map(reading => reading.map(number => to_digits(number, scale))),
    scale,
  }
}

// Returns the digits that a reading would have if it were its trait's largest.
pub fn round_alone(reading: Reading) -> Digits { to_digits(reading, decimal_scale([reading])) }

// Returns the power of ten that keeps 15 digits of the largest reading, or else `max_scale`. A
// float holds that many digits exactly.
fn decimal_scale(readings: [Reading?]) -> F64 {
  claim 0.09 <= result <= 1e22
  claim is_fine_enough(result, readings)
  claim every reading in readings { fits(reading, result) }

  var scale = max_scale
  for at, reading in readings {
    invariant every done in readings[..at] { fits(done, scale) }
    invariant 0.09 <= scale <= 1e22 and is_fine_enough(scale, readings)

    number = reading else continue
    while (number.abs() * scale).round() > F64(max_digits) {
      invariant 0.09 <= scale <= 1e22 and is_fine_enough(scale, readings)
      invariant every done in readings[..at] { fits(done, scale) }

      prove every done in readings[..at] { fits(done, scale / 10.0) } by { still_fits(done, scale) }
      scale /= 10.0
      prove number.abs() * scale >= 0.99e14
    }
  }

  scale
}

spec fn fits(reading: Reading?, scale: F64) -> Bool {
  if reading is some(number) { (number.abs() * scale).round() <= F64(max_digits) } else { true }
}

proof fn still_fits(reading: Reading?, scale: F64) {
  require 0.09 <= scale <= 1e22, fits(reading, scale)
  claim fits(reading, scale / 10.0)

  if reading is some(number) { prove 0.0 <= number.abs() <= 1e15 }
}

spec fn is_fine_enough(scale: F64, readings: [Reading?]) -> Bool {
  scale == 1e22
    or any reading in readings { reading is some(number) and number.abs() * scale >= 0.99e14 }
}

fn to_digits(reading: Reading, scale: F64) -> Digits {
  claim F64(result) == (reading * scale).round()

  (reading * scale).round().to_int(-max_digits, max_digits)
    else panic("the scale fits every reading")
}
