// A trait's measurements, as whole numbers.
import big { Integer }
import ./decimals { Reading, Rounded, max_digits }
import ./fraction { Fraction }
import ./means

// A measurement times its trait's `unit`, as a whole number. Sums of these are exact, so a tie
// between two arrangements doesn't depend on the order in which they were added up.
pub type Value = Int where -max_digits <= it <= max_digits

// Multiplies every reading by the same number, which changes no score. Means become exact, since
// rounding them would break their ties: 0.333 + 0.333 is under 0.667.
pub fn to_values(readings: [Reading?]) -> List<Value?> {
  spec rounded = as_written(decimals.round(readings))
  claim result.size == readings.size
  claim every plant, reading in readings { (result[plant] is none) == (reading is none) }
  claim every plant, digits in rounded { (result[plant] is some(0)) == (digits is some(0)) }

  // Either no value changes, or each moves by less than one in the 15th digit, all in one new unit.
  claim result == rounded or every plant, value in result {
    if value is some(parts) and rounded[plant] is some(digits) {
      means.is_near(digits, parts, means.parts_per_step)
    }
  }

  // Whole numbers never change, and nor do those that leave the last three of 15 digits unused.
  claim result == rounded
    or any reading in readings { reading is some(number) and number != number.round() }

  claim result == rounded or any value in rounded { value is some(digits) and digits % 1000 != 0 }

  written = decimals.round(readings)
  exact = means.to_exact(readings, written.digits) else return as_written(written)
  exact.map(mean => mean.map(parts => Value(parts)))
}

fn as_written(rounded: Rounded) -> List<Value?> {
  rounded.digits.map(plant => plant.map(digits => Value(digits)))
}

// Returns what `to_values` multiplies each reading by.
pub fn unit(readings: [Reading?]) -> Fraction {
  rounded = decimals.round(readings)
  scale = Integer.from_float(rounded.scale) else panic("the scale is a power of ten")
  if means.to_exact(readings, rounded.digits) is none {
    return Fraction { top: scale, bottom: Integer.from_int(1) }
  }

  Fraction { top: scale.mul_int(means.parts_per_step), bottom: Integer.from_int(means.step) }
}
