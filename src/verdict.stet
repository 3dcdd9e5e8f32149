// Decides when a trait has had enough shuffles.
//
// The trait's p-value is the share of all possible shuffles that beat or tie its peak. The counts
// so far rule out a value p once (shuffles + 1) * Binomial(hits; shuffles, p) <= risk. That's
// Robbins's confidence sequence (1970): the chance that it ever rules out the true value is at most
// `risk`, however often it's asked. So it's safe to ask after every shuffle.

const risk = 0.001

pub const max_budget = 10_000_000

pub type Probability = Decimal(9)
pub type Alpha = Probability where 0 < it < 1
pub type Budget = Int where 1 <= it <= max_budget

pub data Tally { shuffles: Size = 0, beat: Size = 0, tied: Size = 0 } where beat + tied <= shuffles

pub type Verdict = linked | hopeless | undecided

// A trait is linked if its p-value is under `alpha`. It gets at most `budget` shuffles.
pub data Rule { alpha: Alpha = 0.05, budget: Budget = 100_000 }

// Returns none if the trait needs another shuffle.
pub fn Rule.verdict(self, tally: Tally) -> Verdict? {
  spec hits = (tally.beat + tally.tied) * 1_000_000_000
  claim if result is some(:linked) { hits < @alpha.units * tally.shuffles }
  claim if result is some(:hopeless) { hits > @alpha.units * tally.shuffles }
  claim if result is some(:undecided) { tally.shuffles >= @budget }
  claim if result is none { tally.shuffles < @budget }

  if tally.rules_out(F64(@alpha.units) / F64(certain.units)) {
    seen = tally.hits() * certain.units
    allowed = tally.shuffles * @alpha.units
    if seen < allowed { return :linked }
    if seen > allowed { return :hopeless }
  }

  if tally.shuffles >= @budget { :undecided } else { none }
}

const certain: Probability = 1

fn Tally.hits(self) -> Int { @beat + @tied }

// `p` is strictly between 0 and 1.
fn Tally.rules_out(self, p: F64) -> Bool {
  hits = @hits()
  misses = @shuffles - hits
  ln_ways = ln_factorial(@shuffles + 1) - ln_factorial(hits) - ln_factorial(misses)
  ln_ways + F64(hits) * p.ln() + F64(misses) * (1.0 - p).ln() <= risk.ln()
}

fn ln_factorial(n: Int) -> F64 { F64(n + 1).ln_gamma() }

// Returns the lowest and highest p-values that the counts don't rule out, rounded outward.
pub fn Tally.p_range(self) -> (Probability, Probability) {
  require @shuffles > 0

  share = @hits() * certain.units / @shuffles
  (@edge(share, 0), @edge(share, certain.units))
}

// Searches from a plausible p-value toward `end`, for the first that's ruled out.
fn Tally.edge(self, start: Int, end: Int) -> Probability {
  var inside = start, outside = end
  while (inside - outside).abs() > 1 {
    middle = (inside + outside) / 2
    if @rules_out(F64(middle) / F64(certain.units)) { outside = middle } else { inside = middle }
  }

  Probability.units(outside)
}
