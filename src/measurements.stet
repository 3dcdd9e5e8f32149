// A trait's measurements, as whole numbers.
import big { Integer }
import ./fraction { Fraction }
import ./means

pub const max_value = 999_999_999_999_999
const max_scale = 1e22  // the largest power of ten that a float holds exactly

// A measurement as it was sent.
pub type Reading = F64 where it.abs() <= F64(max_value)

// A measurement times its trait's `unit`, as a whole number. Sums of these are exact, so a tie
// between two arrangements doesn't depend on the order in which they were added up.
pub type Value = Int where -max_value <= it <= max_value

// Returns true if rounding at 22 places, the most that `to_digits` keeps, would change a reading
// and leave even the largest with under 8 digits.
pub fn are_too_small(readings: [Reading?]) -> Bool {
  numbers = readings.filter_map(reading => reading)
  numbers.all(number => number.abs() < 1e-15)
    and numbers.any(number => (number * max_scale).round() / max_scale != number)
}

// Multiplies every reading by the same number, which changes no score. Means become exact, since
// rounding them would break their ties: 0.333 + 0.333 is under 0.667.
pub fn to_values(readings: [Reading?]) -> List<Value?> {
  spec rounded = to_digits(readings)
  claim result.size == readings.size
  claim every plant, reading in readings { (result[plant] is none) == (reading is none) }
  claim every plant, digits in rounded { (result[plant] is some(0)) == (digits is some(0)) }

  // Either no value changes, or each moves by less than one in the 15th digit, all in one new unit.
  claim result == rounded or every plant, value in result {
    if value is some(parts) and rounded[plant] is some(digits) {
      means.is_near(digits, parts, means.parts_per_step)
    }
  }

  // Whole numbers never change, and nor do those that leave the last three of 15 digits unused.
  claim result == rounded
    or any reading in readings { reading is some(number) and number != number.round() }

  claim result == rounded or any value in rounded { value is some(digits) and digits % 1000 != 0 }

  to_exact_means(readings) else to_digits(readings)
}

// Returns what `to_values` multiplies each reading by.
pub fn unit(readings: [Reading?]) -> Fraction {
  scale = Integer.from_float(decimal_scale(readings)) else panic("the scale is a power of ten")
  if to_exact_means(readings) is none {
    return Fraction { top: scale, bottom: Integer.from_int(1) }
  }

  Fraction { top: scale.mul_int(means.parts_per_step), bottom: Integer.from_int(means.step) }
}

// Returns none unless the readings are long decimals, and each of them is a mean in full.
fn to_exact_means(readings: [Reading?]) -> List<Value?>? {
  if readings.all(reading => reading is not some(number) or number == number.round()) {
    return none
  }

  rounded = to_digits(readings)
  if not are_long(rounded) { return none }

  var exact = List<Value?>()
  for plant, reading in readings {
    if reading is some(number) and rounded[plant] is some(digits) {
      // A small mean that was cut short can still look whole at the largest one's 15th digit.
      if means.to_parts(to_value(number, decimal_scale([number]))) is none { return none }
      exact.push(try means.to_parts(digits))
    } else {
      exact.push(none)
    }
  }

  exact
}

// Returns true if the largest value has all 15 digits, and the values need more than the first 12.
fn are_long(rounded: [Value?]) -> Bool {
  rounded.any(value => value is some(digits) and digits.abs() > max_value / 10)
    and rounded.any(value => value is some(digits) and digits % 1000 != 0)
}

// Moves the decimal point of every reading by the same number of places, and rounds it there.
fn to_digits(readings: [Reading?]) -> List<Value?> {
  claim result.size == readings.size
  claim every plant, reading in readings { (result[plant] is none) == (reading is none) }

  // Every value is its own reading, times one scale for all, rounded to the nearest whole number.
  claim every plant, reading in readings {
    if reading is some(number) and result[plant] is some(value) {
      F64(value) == (number * decimal_scale(readings)).round()
    }
  }

  // A measurement comes out as zero only if it's too small to show beside the others.
  claim every plant, reading in readings {
    if reading is some(number) and result[plant] is some(0) {
      number.abs() < 1e-22
        or any other in readings { other is some(large) and number.abs() < 1e-14 * large.abs() }
    }
  }

  scale = decimal_scale(readings)
  readings.map(reading => reading.map(number => to_value(number, scale)))
}

// Returns the power of ten that keeps 15 digits of the largest reading, or else `max_scale`. A
// float holds that many digits exactly.
fn decimal_scale(readings: [Reading?]) -> F64 {
  claim 0.09 <= result <= 1e22
  claim is_fine_enough(result, readings)
  claim every reading in readings { fits(reading, result) }

  var scale = max_scale
  for at, reading in readings {
    invariant every done in readings[..at] { fits(done, scale) }
    invariant 0.09 <= scale <= 1e22 and is_fine_enough(scale, readings)

    number = reading else continue
    while (number.abs() * scale).round() > F64(max_value) {
      invariant 0.09 <= scale <= 1e22 and is_fine_enough(scale, readings)
      invariant every done in readings[..at] { fits(done, scale) }

      prove every done in readings[..at] { fits(done, scale / 10.0) } by { still_fits(done, scale) }
      scale /= 10.0
      prove number.abs() * scale >= 0.99e14
    }
  }

  scale
}

spec fn fits(reading: Reading?, scale: F64) -> Bool {
  if reading is some(number) { (number.abs() * scale).round() <= F64(max_value) } else { true }
}

proof fn still_fits(reading: Reading?, scale: F64) {
  require 0.09 <= scale <= 1e22, fits(reading, scale)
  claim fits(reading, scale / 10.0)

  if reading is some(number) { prove 0.0 <= number.abs() <= 1e15 }
}

spec fn is_fine_enough(scale: F64, readings: [Reading?]) -> Bool {
  scale == 1e22
    or any reading in readings { reading is some(number) and number.abs() * scale >= 0.99e14 }
}

fn to_value(reading: Reading, scale: F64) -> Value {
  claim F64(result) == (reading * scale).round()

  (reading * scale).round().to_int(-max_value, max_value) else panic("the scale fits every reading")
}
