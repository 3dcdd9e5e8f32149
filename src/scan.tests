import ./model
import ./samples { series_of }

fn finished(take start: Scan) -> Scan {
  var scan = start
  while scan.verdict() is none { scan = scan.after_turn() }
  scan
}

test "a scan's counts match the plain model's, one shuffle at a time" (field: u64, seed: u64) {
  plants = model.field(field)
  if not model.is_testable(plants) { return }

  rule = Rule { budget: 1 + Int(seed % 40) }
  var tally = Tally {}
  while rule.verdict(tally) is none {
    outcome = model.outcomes(plants, seed, tally.shuffles, tally.shuffles + 1)[0]
    tally.shuffles += 1
    if outcome == "beat" { tally.beat += 1 }
    if outcome == "tied" { tally.tied += 1 }
  }

  expect finished(Scan(series_of(model.call_text(plants), seed), rule)).tally == tally
}

test "confirm takes an early link on to its number of shuffles, and changes no other scan" (
  field: u64,
  seed: u64,
) {
  plants = model.field(field)
  if not model.is_testable(plants) { return }

  series = series_of(model.call_text(plants), seed)
  rule = Rule { alpha: 0.9, budget: 60 }
  usual = finished(Scan(series, rule))
  outcomes = model.outcomes(plants, seed, 0, rule.budget)
  for confirm in 1..=rule.budget {
    scan = finished(Scan(series, Rule { ..rule, confirm }))
    expect scan.tally == tally_of(outcomes[..scan.tally.shuffles])
    if usual.verdict() != :linked or usual.tally.shuffles >= confirm {
      expect scan.verdict() == usual.verdict() and scan.tally == usual.tally
    } else if tally_of(outcomes[..confirm]).p_range().1 <= rule.alpha {
      expect scan.verdict() == :linked and scan.tally.shuffles == confirm
    } else if scan.verdict() == :linked {
      expect scan.tally.shuffles > confirm and scan.tally.p_range().1 <= rule.alpha
    } else {
      // At this alpha, 60 shuffles are too few to be hopeless.
      expect scan.verdict() == :undecided and scan.tally.shuffles == rule.budget
    }
  }
}

fn tally_of(outcomes: [Text]) -> Tally {
  Tally {
    shuffles: outcomes.size,
    beat: outcomes.count(outcome => outcome == "beat"),
    tied: outcomes.count(outcome => outcome == "tied"),
  }
}

// Of the 20 ways to split six values in half, only the real one and its mirror image reach the
// peak.
test "a p-value of exactly alpha uses its whole budget, and no more" {
  series = series_of("plots n n n n n n\nmarker m 1 0 AAABBB\ntrait t 1 2 3 4 5 6", 1)
  scan = finished(Scan(series, Rule { alpha: 0.1, budget: 5_001 }))
  expect scan.verdict() == :undecided
  expect scan.tally is Tally { shuffles: 5_001, beat: 0, tied: 430..=570 }
  expect scan.after_turn().tally == scan.tally
}

// That p-value is over this alpha, and this is one of the rare seeds that link it all the same.
test "a link that the extra shuffles overturn is hopeless, as soon as they show it" {
  series = series_of("plots n n n n n n\nmarker m 1 0 AAABBB\ntrait t 1 2 3 4 5 6", 86_977)
  usual = finished(Scan(series, Rule { alpha: 0.095 }))
  expect usual.verdict() == :linked and usual.tally == Tally { shuffles: 147, tied: 1 }

  scan = finished(Scan(series, Rule { alpha: 0.095, confirm: 100_000 }))
  expect scan.verdict() == :hopeless and scan.tally == Tally { shuffles: 42_119, tied: 4_306 }
}
