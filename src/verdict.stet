// Decides when a trait has had enough shuffles.
//
// The trait's p-value is the share of all possible shuffles that beat or tie its peak. The counts
// so far rule out a value p once (shuffles + 1) * Binomial(hits; shuffles, p) <= risk. That's
// Robbins's confidence sequence (1970): the chance that it ever rules out the true value is at most
// `risk`, however often it's asked. So it's safe to ask after every shuffle.

const risk = 0.001

pub const max_budget = 10_000_000

pub type Probability = Decimal(9)
pub type Alpha = Probability where 0 < it < 1
pub type Shuffles = Int where 1 <= it <= max_budget  // how many a caller can ask for
pub type Count = Int where 0 <= it <= max_budget

pub data Tally { shuffles: Count = 0, beat: Count = 0, tied: Count = 0 }
  where beat + tied <= shuffles

pub type Verdict = linked | hopeless | undecided

// A trait is linked if its p-value is under `alpha`. It gets at most `budget` shuffles, and a link
// takes at least `confirm`.
pub data Rule { alpha: Alpha = 0.05, budget: Shuffles = 100_000, confirm: Shuffles = 1 }
  where confirm <= budget

// Returns none if the trait needs another shuffle.
pub fn Rule.verdict(self, tally: Tally) -> Verdict? {
  spec excess = excess_hits(tally, @alpha.units)
  spec is_decided = result is some(:linked | :hopeless)
  spec is_too_soon = excess < 0 and tally.shuffles < @confirm

  // A trait is decided as soon as the counts rule alpha out, and on the side that they show. Only a
  // link has to wait, and the counts that it's given with still have to rule alpha out.
  claim is_decided == (tally.rules_out(@alpha.units) and not is_too_soon)
  claim if result is some(:linked) { excess < 0 and tally.shuffles >= @confirm }
  claim if result is some(:hopeless) { excess > 0 }

  // Counts that could easily be luck never decide it, and overwhelming ones always do.
  claim if could_be_luck(tally, @alpha.units) { not is_decided }
  claim if is_overwhelming(tally, @alpha.units) { is_decided or is_too_soon }

  claim if result is some(:undecided) { tally.shuffles >= @budget }
  claim if result is none { tally.shuffles < @budget }
  claim never panics

  if tally.rules_out(@alpha.units) {
    if tally.hits() * certain.units >= tally.shuffles * @alpha.units { return :hopeless }
    if tally.shuffles >= @confirm { return :linked }
  }

  if tally.shuffles >= @budget { :undecided } else { none }
}

// After as many shuffles, fewer hits never undo a link, and more never undo a hopeless verdict. The
// prover can't follow logarithms, so that's only tested.
pub spec fn Rule.is_orderly(self) -> Bool {
  every fewer: Tally {
    every more: Tally {
      if fewer.shuffles == more.shuffles and fewer.beat + fewer.tied <= more.beat + more.tied {
        (@verdict(more) is not some(:linked) or @verdict(fewer) is some(:linked))
          and (@verdict(fewer) is not some(:hopeless) or @verdict(more) is some(:hopeless))
      }
    }
  }
}

// How many more shuffles beat or tied the peak than a p-value would lead one to expect. Both that
// and `p` are in billionths.
spec fn excess_hits(tally: Tally, p: Int) -> Int {
  (tally.beat + tally.tied) * 1_000_000_000 - tally.shuffles * p
}

// The square of that excess's standard error.
spec fn variance(tally: Tally, p: Int) -> Int { tally.shuffles * p * (1_000_000_000 - p) }

// The hits are within 2.5 standard errors of what's expected.
spec fn could_be_luck(tally: Tally, p: Int) -> Bool {
  4 * excess_hits(tally, p) * excess_hits(tally, p) <= 25 * variance(tally, p)
}

// The hits are more than 7 standard errors, and 16 shuffles on top of that, from what's expected.
spec fn is_overwhelming(tally: Tally, p: Int) -> Bool {
  beyond = excess_hits(tally, p).abs() - 16 * 1_000_000_000
  beyond > 0 and beyond * beyond > 49 * variance(tally, p)
}

// What those limits come to at the default alpha. The real stopping points are 242 and 3.
pub proof fn at_five_percent(rule: Rule, tally: Tally) {
  require rule.alpha.units == 50_000_000
  claim if rule.verdict(tally) is some(:linked) { tally.shuffles > 100 }
  claim if tally.beat + tally.tied == 0 and tally.shuffles >= max(1_600, rule.confirm) {
    rule.verdict(tally) is some(:linked)
  }

  claim if tally.beat + tally.tied == tally.shuffles and tally.shuffles >= 30 {
    rule.verdict(tally) is some(:hopeless)
  }
}

const certain: Probability = 1

fn Tally.hits(self) -> Int { @beat + @tied }

// `p` is in billionths.
fn Tally.rules_out(self, p: Int) -> Bool {
  require 0 < p < certain.units
  claim if could_be_luck(self, p) { not result }
  claim if is_overwhelming(self, p) { result }

  // The prover can't follow logarithms, so the plain cases are settled in whole numbers. That
  // changes no answer. Ruling p out takes over 2.6 standard errors, by the chi-squared bound on the
  // binomial. Up to `max_budget` shuffles, 7 and 16 more hits are enough, by Bernstein's
  // inequality.
  gap = (i128(@hits()) * certain.units - i128(@shuffles) * p).abs()
  spread = i128(@shuffles) * p * (certain.units - p)
  if 4 * gap * gap <= 25 * spread { return false }
  beyond = gap - 16 * certain.units
  if beyond > 0 and beyond * beyond > 49 * spread { return true }

  @is_unlikely(F64(p) / F64(certain.units))
}

fn Tally.is_unlikely(self, p: F64) -> Bool {
  hits = @hits()
  misses = @shuffles - hits
  ln_ways = ln_factorial(@shuffles + 1) - ln_factorial(hits) - ln_factorial(misses)
  ln_ways + F64(hits) * p.ln() + F64(misses) * (1.0 - p).ln() <= risk.ln()
}

fn ln_factorial(n: Int) -> F64 { F64(n + 1).ln_gamma() }

// Returns the lowest and highest p-values that the counts don't rule out, rounded outward.
pub fn Tally.p_range(self) -> (Probability, Probability) {
  require @shuffles > 0

  share = @hits() * certain.units / @shuffles
  (@edge(share, 0), @edge(share, certain.units))
}

// Searches from a plausible p-value toward `end`, for the first that's ruled out.
fn Tally.edge(self, start: Int, end: Int) -> Probability {
  var inside = start, outside = end
  while (inside - outside).abs() > 1 {
    middle = (inside + outside) / 2
    if @rules_out(middle) { outside = middle } else { inside = middle }
  }

  Probability.units(outside)
}
