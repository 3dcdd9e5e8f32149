// Finds the exact mean that 15 digits stand for, such as 4/3 for 1.33333333333333.
import ./measurements { Value }

// The third of 15 digits is worth this much. A score of up to 100 is a whole number of these steps.
pub const step = 1_000_000_000_000

// Every count from 1 to 10 divides this, so a mean of that many scores is a whole number of parts.
pub const parts_per_step = 2520

// Returns the number of parts that these digits are less than one away from, if there is one. So
// the last digit may have been rounded either way.
pub fn to_parts(digits: Value) -> Value? {
  claim if result is some(parts) { is_near(digits, parts, parts_per_step) }

  // Every mean of up to ten scores is found, and comes back exactly.
  claim every count in 1..=10 {
    every total: Int {
      if is_near(digits, total, count) {
        result is some(parts) and parts * count == total * parts_per_step
      }
    }
  } by {
    cases count
  }

  scaled = digits * parts_per_step
  parts = (scaled + step / 2).floor_div(step)
  if (scaled - parts * step).abs() < parts_per_step { parts } else { none }
}

// The digits are less than one away from `top / bottom` steps.
pub spec fn is_near(digits: Int, top: Int, bottom: Int) -> Bool {
  -bottom < digits * bottom - top * step < bottom
}
