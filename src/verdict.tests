import big { Integer }

// 243 * 0.95^242 is the first of its kind under 0.001.
test "a peak that no shuffle reaches is linked after 242" {
  expect Rule {}.verdict(Tally { shuffles: each(0, 1, 241) }) is none
  expect Rule {}.verdict(Tally { shuffles: 242 }) == :linked
}

// 4 * 0.05^3 is 0.0005.
test "a peak that every shuffle beats or ties is hopeless after 3" {
  expect Rule {}.verdict(Tally { shuffles: 2, beat: 2 }) is none
  tied = each(0..=3)
  expect Rule {}.verdict(Tally { shuffles: 3, beat: 3 - tied, tied }) == :hopeless
}

test "a close case goes on to the end of its budget" {
  expect Rule {}.verdict(Tally { shuffles: 99_999, beat: 4_900 }) is none
  expect Rule {}.verdict(Tally { shuffles: 100_000, beat: 4_900 }) == :undecided
  expect Rule { budget: 242 }.verdict(Tally { shuffles: 242 }) == :linked
}

test "a link waits for the shuffles that confirm it, and a hopeless verdict doesn't" {
  rule = Rule { confirm: 1_000 }
  expect rule.verdict(Tally { shuffles: each(242, 999) }) is none
  expect rule.verdict(Tally { shuffles: each(1_000, 1_001) }) == :linked
  expect rule.verdict(Tally { shuffles: 3, beat: 3 }) == :hopeless
}

// These would have been linked at 242, but one hit in 243 doesn't rule out a p-value of 0.05.
test "a link that the extra shuffles don't support isn't given" {
  tally = Tally { shuffles: 243, beat: 1 }
  expect Rule { confirm: 243 }.verdict(tally) is none
  expect Rule { confirm: 243, budget: 243 }.verdict(tally) == :undecided
}

// The stopping rule in exact arithmetic. Returns the verdict after each number of hits.
fn exact_verdicts(alpha: Alpha, shuffles: Size) -> List<Verdict?> {
  (hit, miss) = (alpha.units, 1_000_000_000 - alpha.units)
  whole = Integer.from_int(hit + miss).pow(shuffles)
  var chance = Integer.from_int(miss).pow(shuffles), verdicts = List<Verdict?>()
  for hits in 0..=shuffles {
    side: Verdict = if hits * miss < (shuffles - hits) * hit { :linked } else { :hopeless }
    is_ruled_out = chance.mul_int(1_000 * (shuffles + 1)).compare(whole) <= 0
    verdicts.push(if is_ruled_out { side } else { none })
    next =
      chance.mul_int((shuffles - hits) * hit).div_rem_floor(Integer.from_int((hits + 1) * miss))
    chance = (next else panic("alpha is under 1")).quotient
  }

  verdicts
}

fn expect_exact_verdicts(alpha: Alpha, shuffles: Size) {
  for hits, verdict in exact_verdicts(alpha, shuffles) {
    tied = hits / 3
    tally = Tally { shuffles, beat: hits - tied, tied }
    expect Rule { alpha }.verdict(tally) == verdict
    expect Rule { alpha, confirm: max(shuffles, 1) }.verdict(tally) == verdict
    expect Rule { alpha, confirm: shuffles + 1 }.verdict(tally)
      == if verdict == :linked { none } else { verdict }
  }
}

test "every count of up to 300 shuffles gets the verdict that exact arithmetic gives" {
  alphas: List<Alpha> = [0.000000001, 0.0005, 0.01, 0.05, 0.5, 0.9995, 0.999999999]
  alpha = alphas[each(0..alphas.size)]
  for shuffles in 0..=300 { expect_exact_verdicts(alpha, shuffles) }
}

test "any alpha gets the verdicts that exact arithmetic gives" (alpha: Alpha, shuffles: u16) {
  expect_exact_verdicts(alpha, shuffles % 2_000)
}

// Each row has alpha, the shuffles, the most hits that are linked and the fewest that are hopeless.
// They were worked out to 50 digits with Python's decimal module.
const long_scans: List<(Alpha, Size, Size, Size)> = [
  (0.05, 10_000, 395, 611),
  (0.05, 100_000, 4_648, 5_359),
  (0.05, 10_000_000, 496_158, 503_851),
  (0.001, 100_000, 49, 160),
  (0.00001, 10_000_000, 43, 169),
  (0.5, 10_000_000, 4_991_414, 5_008_586),
  (0.999, 10_000_000, 9_989_403, 9_990_586),
]

test "a long scan is decided at exactly the right counts" {
  (alpha, shuffles, linked, hopeless) = long_scans[each(0..long_scans.size)]
  rule = Rule { alpha, budget: shuffles }
  for beat in max(2 * linked - hopeless, 0)..=min(2 * hopeless - linked, shuffles) {
    expect rule.verdict(Tally { shuffles, beat })
      == if beat <= linked { :linked } else if beat >= hopeless { :hopeless } else { :undecided }
  }
}

test "the whole-number shortcuts give the formula's answer at any size" (
  alpha: Alpha,
  shuffles: Shuffles,
) {
  p = F64(alpha.units) / 1e9
  error = (F64(shuffles) * p * (1.0 - p)).sqrt()
  for step in -200..=200 {
    beat = (F64(shuffles) * p + F64(step) * (error + 2.0) / 20.0).to_int_clamped(0, shuffles)
    tally = Tally { shuffles, beat }
    expect tally.rules_out(alpha.units) == tally.is_unlikely(p)
  }
}

// A panel relies on this, since it asks only about the strongest and the weakest open scores.
test "as hits grow, a verdict goes from linked to undecided to hopeless, and never back" (
  alpha: Alpha,
  shuffles: Shuffles,
) {
  rule = Rule { alpha, budget: shuffles }
  order: List<Verdict?> = [:linked, :undecided, :hopeless]

  // Further out than this, the verdict is proved.
  middle = shuffles * alpha.units / certain.units
  reach = 4 * shuffles.isqrt() + 20
  var stage = 0
  for beat in max(middle - reach, 0)..=min(middle + reach, shuffles) {
    next = order.find(rule.verdict(Tally { shuffles, beat })) else panic("the budget is spent")
    expect next >= stage
    stage = next

    // While links have to wait, the same counts are hopeless, and none is linked.
    if shuffles < max_budget {
      waiting = Rule { alpha, budget: max_budget, confirm: shuffles + 1 }
      expect waiting.verdict(Tally { shuffles, beat }) == if stage == 2 { :hopeless } else { none }
    }
  }
}

// This adds up the chance of every path of counts, for the worst case: a p-value of exactly alpha.
test "the chance of a wrong verdict is under one in a thousand" {
  rule = Rule { alpha: 0.2, budget: 400 }
  var chances: List<F64> = [1.0], wrong = 0.0
  for shuffles in 1..rule.budget {
    chances = List.filled_by(
      shuffles + 1,
      beat => 0.8 * (chances.get(beat) else 0.0) + 0.2 * (chances.get(beat - 1) else 0.0),
    )
    for beat, edit chance in chances {
      if chance > 0.0 and rule.verdict(Tally { shuffles, beat }) is not none {
        wrong += replace(edit chance, 0.0)
      }
    }
  }

  expect 0.0001 < wrong < 0.001
}

// 4p³ and 4(1 - p)³ are 0.001 at these ends.
expect Tally { shuffles: 3, beat: 3 }.p_range() == (0.062996052, 1)
expect Tally { shuffles: 3 }.p_range() == (0, 0.937003948)

test "the range of p-values agrees with the verdict" (beat: u8, misses: u16, alpha: Alpha) {
  tally = Tally { shuffles: Int(beat) + misses + 1, beat }
  (low, high) = tally.p_range()
  verdict = Rule { alpha }.verdict(tally)
  expect (verdict == :linked) == (high <= alpha)
  expect (verdict == :hopeless) == (low >= alpha)
}
