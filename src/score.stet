// Scores a marker by how much of the variation within plots it explains. That's a regression of the
// trait on the marker, with a separate mean for each plot.
//
// Scores are exact fractions, so that rounding never decides which of two is higher.
import big { Integer, Nat }
import bitset { BitSet }
import ./plot { Plot }

// A plot's mean is a fraction of its size. So each Integer in a Scorer or a Score is multiplied by
// `scale`, which every plot's size divides.
pub type Scorer {
  pub readonly scale: Integer,
  groups: List<SameSize>,
  pub readonly variation: Integer,  // the sum of squares around the plots' means
  freedom: Int,                     // the plants, less one for each plot after the first
}

// Plots of one size are added up together, which saves most of the work on big numbers.
type SameSize { plots: List<Plot>, scale_over_size: Integer }

// The variation that a marker explains is gap² / balance.
pub type Score {
  pub readonly sum: Int,           // what the B plants add up to
  pub readonly expected: Integer,  // that sum, on average over all shuffles
  pub readonly gap: Integer,       // how far from that they really are
  // the sum of squares of the marker itself within plots, which is positive
  pub readonly balance: Integer,
}

pub fn Scorer.new(plots: [Plot]) -> Scorer {
  by_size = plots.group_by(plot => plot.values.size)
  var scale = Integer.from_int(1)
  for size, _ in by_size {
    shared = scale.magnitude.gcd(Nat.from_u64(u64(size))).to_integer()
    scale = floor_div(scale.mul_int(size), shared)
  }

  var groups = List<SameSize>(), variation = Integer.from_int(0)
  for size, members in by_size {
    scale_over_size = floor_div(scale, Integer.from_int(size))
    for plot in members { variation = variation.add(spread(plot).mul(scale_over_size)) }
    groups.push(SameSize { plots: members, scale_over_size })
  }

  Scorer { scale, groups, variation, freedom: plots.sum(plot => plot.values.size - 1) + 1 }
}

// Returns a plot's sum of squares around its mean, times its size.
fn spread(plot: Plot) -> Integer {
  var squares = Integer.from_int(0)
  for value in plot.values { squares = squares.add(Integer.from_int(value).pow(2)) }
  squares.mul_int(plot.values.size).sub(Integer.from_int(plot.values.sum()).pow(2))
}

pub fn Scorer.has_variation(self) -> Bool { not @variation.is_zero() }

// Returns none if no plot has measured plants from both parents, which leaves nothing to compare.
pub fn Scorer.score(self, from_b: BitSet) -> Score? {
  var sum_b = 0, expected = Integer.from_int(0), balance = Integer.from_int(0)
  for group in @groups {
    var group_expected: i128 = 0, group_balance = 0
    for plot in group.plots {
      var count_b = 0, total = 0
      for at, plant in plot.plants {
        is_b = Int(from_b.has(plant))
        count_b += is_b
        sum_b += is_b * plot.values[at]
        total += plot.values[at]
      }

      group_expected += i128(total) * count_b
      group_balance += count_b * (plot.plants.size - count_b)
    }

    expected = expected.add(group.scale_over_size.mul(Integer.from_i128(group_expected)))
    balance = balance.add(group.scale_over_size.mul_int(group_balance))
  }

  if balance.is_zero() { return none }
  gap = @scale.mul_int(sum_b).sub(expected)
  Score { sum: sum_b, expected, gap, balance }
}

pub fn Score.beats(self, other: Score) -> Bool {
  @gap.pow(2).mul(other.balance).compare(other.gap.pow(2).mul(@balance)) > 0
}

// Returns a score on the geneticist's scale. It's infinite if the marker explains everything.
pub fn Scorer.lod(self, score: Score) -> F64 {
  whole = @variation.mul(score.balance)
  unexplained = whole.sub(score.gap.pow(2))
  if unexplained.is_zero() { return F64.infinity() }
  ratio = whole.divide_to_float(unexplained) else panic("the ratio fits in a float")
  F64(@freedom) / 2.0 * ratio.log10()
}

// The sums from `low` to `high`, of which there may be none.
pub data SumRange { low: Int, high: Int }

pub inline fn SumRange.excludes(self, sum: Int) -> Bool { (sum < @low) | (sum > @high) }

// The sums of a marker's B plants at which it scores less than the peak, or no more than it.
pub data Limits { below: SumRange, below_or_tied: SumRange }

pub fn Scorer.limits(self, marker: Score, peak: Score) -> Limits {
  // The marker equals the peak when gap² * peak.balance == target.
  target = peak.gap.pow(2).mul(marker.balance)
  widest = floor_div(target, peak.balance).magnitude.sqrt().to_integer()
  is_tie = widest.pow(2).mul(peak.balance) == target
  Limits {
    below: @sums_within(marker, if is_tie { widest.sub_int(1) } else { widest }),
    below_or_tied: @sums_within(marker, widest),
  }
}

// A gap is at most half of the largest possible total, so the ends are within 7.5e18 of zero.
fn Scorer.sums_within(self, marker: Score, gap: Integer) -> SumRange {
  low = floor_div(gap.sub(marker.expected), @scale).neg().to_int()
  high = floor_div(gap.add(marker.expected), @scale).to_int()
  SumRange { low: low else panic("it fits in an Int"), high: high else panic("it fits in an Int") }
}

fn floor_div(number: Integer, divisor: Integer) -> Integer {
  (number.div_rem_floor(divisor) else panic("no divisor here is zero")).quotient
}
