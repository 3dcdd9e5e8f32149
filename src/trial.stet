// Compares shuffles with the real peak. This is where the server spends its time.
//
// A shuffle changes only one thing about a marker's score: the sum of its B plants' values. So each
// marker's limits are worked out once, and a shuffle takes just additions and comparisons.
// Neighboring markers differ in few plants, so each sum is updated from the one before.
import bitset { BitSet }
import masks
import ./measurements { Plot, are_separate }
import ./rows { Lanes, batch_size, deal }
import ./score { Limits, Scorer }
import ./study { Study }
import ./survey { Survey }

// How a shuffle's highest score, at any marker, compares with the real peak.
pub type Outcome = below | tied | beat

pub type Trial {
  plots: List<Plot>,
  plant_count: Size,
  seed: u64,
  steps: List<Step>,
  pub readonly batch_cost: Int,  // roughly how many nanoseconds a batch takes
}
  claim are_separate(@plots)

// A marker, as the measured plants that join and leave the B side after the marker before it.
type Step { joining: BitSet, leaving: BitSet, limits: Limits }

pub fn Trial.new(study: Study, take plots: List<Plot>, survey: Survey, seed: u64) -> Trial {
  proved require are_separate(plots)

  scorer = Scorer(plots)
  measured = BitSet.of(plots.flat_map(plot => plot.plants.map(plant => Size(plant))))
  var steps = List<Step>(), previous = BitSet()
  for scored in survey.scored {
    var from_b = study.markers[scored.marker].from_b
    from_b.retain_all(measured)
    score = scorer.score(from_b) else panic("the survey scored this marker")
    steps.push(Step {
      joining: without(from_b, previous),
      leaving: without(previous, from_b),
      limits: scorer.limits(score, survey.peak_score),
    })

    previous = from_b
  }

  plant_count = study.plant_count()
  moves = steps.sum(step => step.joining.count() + step.leaving.count())
  batch_cost = 3_000 + 100 * plant_count + 400 * plots.size + 10 * steps.size + 3 * moves
  Trial { plots, plant_count, seed, steps, batch_cost }
}

fn without(take plants: BitSet, others: BitSet) -> BitSet {
  plants.remove_all(others)
  plants
}

// Runs the shuffles whose numbers start at `batch * batch_size`.
pub fn Trial.run_batch(self, batch: Int) -> [Outcome; batch_size] {
  compare_with_peak(@steps, deal(@plots, @plant_count, @seed, batch))
}

simd fn compare_with_peak(steps: [Step], rows: [Lanes]) -> [Outcome; batch_size] {
  var sums = [0; batch_size], reached = [0; batch_size], passed = [0; batch_size]
  for step in steps {
    each_row(rows, step.joining, row => {
      for lane in 0..batch_size { sums[lane] += row[lane] }
    })

    each_row(rows, step.leaving, row => {
      for lane in 0..batch_size { sums[lane] -= row[lane] }
    })

    for lane in 0..batch_size {
      reached[lane] |= Int(step.limits.below.excludes(sums[lane]))
      passed[lane] |= Int(step.limits.below_or_tied.excludes(sums[lane]))
    }
  }

  var outcomes = [Outcome.below; batch_size]
  for lane in 0..batch_size {
    if reached[lane] != 0 {
      outcomes[lane] = if passed[lane] != 0 { :beat } else { :tied }
    }
  }

  outcomes
}

inline fn each_row(rows: [Lanes], plants: BitSet, visit: fn(Lanes)) {
  for at, word in plants.key() {
    var left = word
    while left != 0 {
      visit(rows[64 * at + masks.first_set_bit(left)])
      left = masks.clear_first_set_bit(left)
    }
  }
}
