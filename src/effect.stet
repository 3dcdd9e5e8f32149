// Says what a marker does to the trait.
import ./fraction { Fraction }
import ./score { Score, Scorer }

pub data Effect {
  difference: Fraction,  // how much more a B plant measures than an A plant, in the trait's unit
  explained: Fraction,   // the percentage of the variation within plots
}

// `unit` is the value that a measurement of 1 became.
pub fn Effect.new(scorer: Scorer, score: Score, unit: Fraction) -> Effect {
  // A plot adds its weight to the balance, and its weighted difference of means to the gap.
  Effect {
    difference: Fraction { top: score.gap.mul(unit.bottom), bottom: score.balance.mul(unit.top) },
    explained: Fraction {
      top: score.gap.pow(2).mul_int(100),
      bottom: scorer.variation.mul(score.balance),
    },
  }
}
