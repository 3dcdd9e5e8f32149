// Turns a trait's readings into whole numbers: exact parts if they're means, or else their digits.
import big { Integer }
import ./decimals { Reading, max_digits }
import ./fraction { Fraction }
import ./means

// A measurement times its trait's `unit`, as a whole number. Sums of these are exact, so a tie
// between two arrangements doesn't depend on the order in which they were added up.
pub type Value = Int where -max_digits <= it <= max_digits

// Each plant's value, and what every reading was multiplied by.
pub data Scaled { values: List<Value?>, unit: Fraction }

// Multiplies every reading by the same number, which changes no score.
pub fn scaled(readings: [Reading?]) -> Scaled {
  spec rounded = decimals.round(readings).digits
  spec is_as_written = every plant, digits in rounded { result.values[plant] == digits }
  claim result.values.size == readings.size
  claim every plant, reading in readings { (result.values[plant] is none) == (reading is none) }
  claim every plant, digits in rounded { (result.values[plant] is some(0)) == (digits is some(0)) }

  // Either no value changes, or each moves by less than one in the 15th digit, all in one new unit.
  claim is_as_written or every plant, value in result.values {
    if value is some(parts) and rounded[plant] is some(digits) {
      means.is_near(digits, parts, means.parts_per_step)
    }
  }

  // Whole numbers never change, and nor do those that leave the last three of 15 digits unused.
  claim is_as_written
    or any reading in readings { reading is some(number) and number != number.round() }

  claim is_as_written or any value in rounded { value is some(digits) and digits % 1000 != 0 }

  written = decimals.round(readings)
  scale = Integer.from_float(written.scale) else panic("the scale is a power of ten")
  if means.to_exact(readings, written.digits) is some(exact) {
    return Scaled {
      values: exact.map(plant => plant.map(parts => Value(parts))),
      unit: Fraction {
        top: scale.mul_int(means.parts_per_step),
        bottom: Integer.from_int(means.step),
      },
    }
  }

  Scaled {
    values: written.digits.map(plant => plant.map(digits => Value(digits))),
    unit: Fraction { top: scale, bottom: Integer.from_int(1) },
  }
}
