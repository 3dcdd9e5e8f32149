// Recognizes a trait of means, and finds the exact fractions that its digits stand for, such as 4/3
// for 1.33333333333333. Rounded means would lose their ties: 0.333 + 0.333 is under 0.667.
import ./decimals { Digits, Reading, max_digits }

// The third of 15 digits is worth this much. A score of up to 100 is a whole number of these steps.
pub const step = 1_000_000_000_000

// Every count from 1 to 10 divides this, so a mean of that many scores is a whole number of parts.
pub const parts_per_step = 2520

// A mean, exactly. If the largest is 4/3, a step stands for 0.01, so 4/3 is 336,000 parts.
pub type Parts = Int where -max_parts <= it <= max_parts

const max_parts = (max_digits + 1) / step * parts_per_step

// Digits that are a multiple of this leave the last three of the 15 unused.
const last_three_digits = 1000

// Takes a trait's readings and their rounded digits. Returns none unless the readings are long
// decimals, and each of them is a mean in full.
pub fn to_exact(readings: [Reading?], rounded: [Digits?]) -> List<Parts?>? {
  // Each plant's parts are less than one in the 15th digit away from its own digits.
  claim if result is some(exact) {
    every plant, mean in exact {
      if mean is some(parts) {
        rounded.get(plant) is some(some(digits)) and is_near(digits, parts, parts_per_step)
      }
    }
  }

  if are_whole(readings) or not are_long(rounded) { return none }

  var exact = List<Parts?>()
  for plant, reading in readings {
    if reading is some(number) and rounded[plant] is some(digits) {
      // A small mean that was cut short can still look whole at the largest one's 15th digit.
      if to_parts(decimals.round_alone(number)) is none { return none }
      exact.push(try to_parts(digits))
    } else {
      exact.push(none)
    }
  }

  exact
}

fn are_whole(readings: [Reading?]) -> Bool {
  readings.all(reading => reading is not some(number) or number == number.round())
}

// Returns true if the largest has all 15 digits, and the trait needs more than the first 12.
fn are_long(rounded: [Digits?]) -> Bool {
  rounded.any(plant => plant is some(digits) and digits.abs() > max_digits / 10)
    and rounded.any(plant => plant is some(digits) and digits % last_three_digits != 0)
}

// Returns the number of parts that these digits are less than one away from, if there is one. So
// the last digit may have been rounded either way.
fn to_parts(digits: Digits) -> Parts? {
  claim if result is some(parts) { is_near(digits, parts, parts_per_step) }

  // Every mean of up to ten scores is found, and comes back exactly.
  claim every count in 1..=10 {
    every total: Int {
      if is_near(digits, total, count) {
        result is some(parts) and parts * count == total * parts_per_step
      }
    }
  } by {
    cases count
  }

  scaled = digits * parts_per_step
  parts = (scaled + step / 2).floor_div(step)
  if (scaled - parts * step).abs() < parts_per_step { parts } else { none }
}

// The digits are less than one away from `top / bottom` steps.
pub spec fn is_near(digits: Int, top: Int, bottom: Int) -> Bool {
  -bottom < digits * bottom - top * step < bottom
}
