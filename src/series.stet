// Compares shuffles with the real peak. This is where the server spends its time.
//
// A shuffle changes only one thing about a marker's score: the sum of its B plants' values. So each
// marker's limits are worked out once, and a shuffle takes just additions and comparisons.
// Neighboring markers differ in few plants, so each sum is updated from the one before.
import bitset { BitSet }
import ./rows { Lanes, batch_size, deal }
import ./score { Limits, SumRange }
import ./study { Marker, Study }
import ./sums { PlantBits, total }
import ./survey { ScoredIndex, Survey }
import ./plot { Plot, are_separate }

// How a shuffle's highest score, at any marker, compares with the real peak.
pub type Outcome = below | tied | beat

// A call's endless series of shuffles, which its seed fixes. Any batch of them can be run at any
// time, and it's a Scan that counts them.
pub type Series {
  plots: List<Plot>,
  plant_count: Size,
  seed: u64,
  steps: List<Step>,
  pub readonly batch_cost: Int,  // roughly how many nanoseconds a batch takes
}
  claim are_separate(@plots) and is_chain(@steps)

  // A plant that wasn't measured is in no sum.
  claim every step in @steps {
    every plant: Int {
      if step.side.has(plant) { is_measured(@plots, plant) }
    }
  }

// A marker, as the measured plants that join and leave the B side after the marker before it.
type Step { joining: PlantBits, leaving: PlantBits, limits: Limits, side: ProofOnly<BitSet> }

pub fn Series.new(study: Study, take plots: List<Plot>, survey: Survey, seed: u64) -> Series {
  proved require are_separate(plots)
  claim result.is_of(old plots, seed)

  // Every scored marker has a step, whose side is all of its measured B plants.
  claim result.steps.size == survey.scored.size
  claim every at, step in result.steps {
    is_side_of(step.side, study.markers[survey.scored[at].marker], old plots)
  }

  measured = measured_plants(plots)
  var steps = List<Step>(), previous = BitSet()
  for at, scored in survey.scored {
    invariant steps.size == at and is_chain(steps)
    invariant every plant: Int { previous.has(plant) == is_in_side_before(steps, at, plant) }
    invariant every done, step in steps {
      survey.scored[done].marker < study.markers.size
        and is_side_of(step.side, study.markers[survey.scored[done].marker], plots)
    }

    var from_b = study.markers[scored.marker].from_b
    from_b.retain_all(measured)
    steps.push(Step {
      joining: without(from_b, previous),
      leaving: without(previous, from_b),
      limits: survey.scorer.limits(survey.rescore(study.markers, scored), survey.peak_score),
      side: proof_only(from_b),
    })

    previous = from_b
  }

  plant_count = study.plant_count()
  batch_cost = estimate_batch_cost(plant_count, plots.size, steps)
  Series { plots, plant_count, seed, steps, batch_cost }
}

// Rough nanoseconds for each part of a batch's work. They only have to be close enough that a turn
// of any call takes about as long as another's.
//
// Don't tune them. With scan.stet's `turn_cost`, they set how many shuffles a turn has, so a change
// would move the `progress` lines of seeds that people have published.
const cost_per_batch = 3_000  // setting up, and counting its outcomes
const cost_per_plant = 100    // shuffling its measurement and dealing it out, in every lane
const cost_per_plot = 400     // making a list of its measurements, for every lane
const cost_per_marker = 10    // comparing its sums with its limits, in all lanes at once
const cost_per_move = 3       // adding or subtracting the row of a plant that changes sides

fn estimate_batch_cost(plant_count: Size, plot_count: Size, steps: [Step]) -> Int {
  moves = steps.sum(step => step.joining.count() + step.leaving.count())
  cost_per_batch
    + cost_per_plant * plant_count
    + cost_per_plot * plot_count
    + cost_per_marker * steps.size
    + cost_per_move * moves
}

pub spec fn Series.is_of(self, plots: [Plot], seed: u64) -> Bool {
  @plots == plots and @seed == seed
}

fn measured_plants(plots: [Plot]) -> BitSet {
  claim every plant: Int { result.has(plant) == is_measured(plots, plant) }

  BitSet.of(plots.flat_map(plot => plot.plants.map(plant => Size(plant))))
}

fn without(plants: BitSet, others: BitSet) -> PlantBits {
  claim every plant: Int {
    result.plants.has(plant) == (plants.has(plant) and not others.has(plant))
  }

  var left = plants
  left.remove_all(others)
  PlantBits(left)
}

// Runs the shuffles whose numbers start at `batch * batch_size`.
// It shows `watch` each scored marker's sums.
pub fn Series.run_batch(self, batch: Int, watch: fn(ScoredIndex, Lanes)) -> [Outcome; batch_size] {
  claim every lane in 0..batch_size { result[lane] == @outcome(batch, lane) }

  compare_with_peak(@steps, deal(@plots, @plant_count, @seed, batch), watch)
}

pub spec fn Series.outcome(self, batch: Int, lane: Int) -> Outcome {
  plain_outcome(@steps, deal(@plots, @plant_count, @seed, batch), lane)
}

simd fn compare_with_peak(
  steps: [Step],
  rows: [Lanes],
  watch: fn(ScoredIndex, Lanes),
) -> [Outcome; batch_size] {
  proved require is_chain(steps)
  claim every lane in 0..batch_size { result[lane] == plain_outcome(steps, rows, lane) }

  var sums = [0; batch_size], reached = [0; batch_size], passed = [0; batch_size]
  for at, step in steps {
    invariant every lane in 0..batch_size {
      sums[lane] == total_before(steps, at, rows, lane, rows.size)
    }

    invariant every lane in 0..batch_size {
      (reached[lane] != 0) == any done in 0..at { reaches(steps[done], rows, lane) }
    }

    invariant every lane in 0..batch_size {
      (passed[lane] != 0) == any done in 0..at { passes(steps[done], rows, lane) }
    }

    step.joining.apply(:add, rows, edit sums)
    step.leaving.apply(:subtract, rows, edit sums)
    prove every lane in 0..batch_size { sums[lane] == total(rows, step.side, lane, rows.size) } by {
      step_updates_total(steps, at, rows, lane, rows.size)
    }

    mark_outside(step.limits.below, sums, edit reached)
    mark_outside(step.limits.below_or_tied, sums, edit passed)
    watch(at, sums)
  }

  var outcomes = [Outcome.below; batch_size]
  for lane in 0..batch_size {
    if reached[lane] != 0 {
      outcomes[lane] = if passed[lane] != 0 { :beat } else { :tied }
    }
  }

  outcomes
}

inline fn mark_outside(range: SumRange, sums: Lanes, edit marks: Lanes) {
  claim every lane in 0..batch_size {
    (marks[lane] != 0) == ((old marks)[lane] != 0 or is_outside(range, sums[lane]))
  }

  for lane in 0..batch_size { marks[lane] |= Int(range.excludes(sums[lane])) }
}

// What a shuffle comes to if each marker's B plants are added up afresh.
spec fn plain_outcome(steps: [Step], rows: [Lanes], lane: Int) -> Outcome {
  if not any step in steps { reaches(step, rows, lane) } { return :below }
  if any step in steps { passes(step, rows, lane) } { :beat } else { :tied }
}

spec fn reaches(step: Step, rows: [Lanes], lane: Int) -> Bool {
  is_outside(step.limits.below, total(rows, step.side, lane, rows.size))
}

spec fn passes(step: Step, rows: [Lanes], lane: Int) -> Bool {
  is_outside(step.limits.below_or_tied, total(rows, step.side, lane, rows.size))
}

spec fn is_outside(range: SumRange, sum: Int) -> Bool { not (range.low <= sum <= range.high) }

spec fn is_measured(plots: [Plot], plant: Int) -> Bool {
  any plot in plots {
    any listed in plot.plants { listed == plant }
  }
}

spec fn is_side_of(side: BitSet, marker: Marker, plots: [Plot]) -> Bool {
  every plant: Int {
    side.has(plant) == (marker.from_b.has(plant) and is_measured(plots, plant))
  }
}

// Each step's plants are exactly those by which its side differs from the one before.
spec fn is_chain(steps: [Step]) -> Bool {
  every at, step in steps {
    every plant: Int {
      step.joining.plants.has(plant)
          == (step.side.has(plant) and not is_in_side_before(steps, at, plant))
        and step.leaving.plants.has(plant)
          == (is_in_side_before(steps, at, plant) and not step.side.has(plant))
    }
  }
}

spec fn is_in_side_before(steps: [Step], at: Int, plant: Int) -> Bool {
  0 < at <= steps.size and 0 <= plant <= Int.max_value() and steps[at - 1].side.has(plant)
}

spec fn total_before(steps: [Step], at: Int, rows: [Lanes], lane: Int, end: Int) -> Int {
  if 0 < at <= steps.size { total(rows, steps[at - 1].side, lane, end) } else { 0 }
}

proof fn step_updates_total(steps: [Step], at: Int, rows: [Lanes], lane: Int, end: Int) {
  require is_chain(steps), 0 <= at < steps.size
  claim total(rows, steps[at].side, lane, end)
    == total_before(steps, at, rows, lane, end)
      + total(rows, steps[at].joining.plants, lane, end)
      - total(rows, steps[at].leaving.plants, lane, end)
  decreases end

  if end > 0 { step_updates_total(steps, at, rows, lane, end - 1) }
}
