// 243 * 0.95^242 is the first of its kind under 0.001.
test "a peak that no shuffle reaches is linked after 242" {
  expect Rule {}.verdict(Tally { shuffles: each(0, 1, 241) }) is none
  expect Rule {}.verdict(Tally { shuffles: 242 }) == :linked
}

// 4 * 0.05^3 is 0.0005.
test "a peak that every shuffle beats or ties is hopeless after 3" {
  expect Rule {}.verdict(Tally { shuffles: 2, beat: 2 }) is none
  tied = each(0..=3)
  expect Rule {}.verdict(Tally { shuffles: 3, beat: 3 - tied, tied }) == :hopeless
}

test "a close case goes on to the end of its budget" {
  expect Rule {}.verdict(Tally { shuffles: 99_999, beat: 4_900 }) is none
  expect Rule {}.verdict(Tally { shuffles: 100_000, beat: 4_900 }) == :undecided
  expect Rule { budget: 242 }.verdict(Tally { shuffles: 242 }) == :linked
}

// This adds up the chance of every path of counts, for the worst case: a p-value of exactly alpha.
test "the chance of a wrong verdict is under one in a thousand" {
  rule = Rule { alpha: 0.2, budget: 400 }
  var chances: List<F64> = [1.0], wrong = 0.0
  for shuffles in 1..rule.budget {
    chances = List.filled_by(
      shuffles + 1,
      beat => 0.8 * (chances.get(beat) else 0.0) + 0.2 * (chances.get(beat - 1) else 0.0),
    )
    for beat, edit chance in chances {
      if chance > 0.0 and rule.verdict(Tally { shuffles, beat }) is not none {
        wrong += replace(edit chance, 0.0)
      }
    }
  }

  expect 0.0001 < wrong < 0.001
}

// 4p³ and 4(1 - p)³ are 0.001 at these ends.
expect Tally { shuffles: 3, beat: 3 }.p_range() == (0.062996052, 1)
expect Tally { shuffles: 3 }.p_range() == (0, 0.937003948)

test "the range of p-values agrees with the verdict" (beat: u8, misses: u16, alpha: Alpha) {
  tally = Tally { shuffles: Int(beat) + misses + 1, beat }
  (low, high) = tally.p_range()
  verdict = Rule { alpha }.verdict(tally)
  expect (verdict == :linked) == (high <= alpha)
  expect (verdict == :hopeless) == (low >= alpha)
}
