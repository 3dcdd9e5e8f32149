// A trait's shuffling, which goes on a turn at a time until there's a verdict.
import ./rows { Lanes, batch_size }
import ./survey { ScoredIndex }
import ./series { Outcome, Series }
import ./verdict { Rule, Tally, Verdict }

// About how many nanoseconds of work make a turn. It's estimated from the data and never timed, so
// a seeded call's progress lines repeat too. Changing it would move them.
const turn_cost = 50_000_000

pub type Scan { series: Frozen<Series>, pub readonly rule: Rule, pub readonly tally: Tally }
  // The tally counts each of the first shuffles once, and nothing else.
  claim @tally.beat == count_of(@series.value, :beat, @tally.shuffles)
  claim @tally.tied == count_of(@series.value, :tied, @tally.shuffles)

  // No shuffle was counted after there was a verdict.
  claim every earlier in 0..@tally.shuffles { is_open_after(@series.value, @rule, earlier) }

pub fn Scan.new(take series: Series, rule: Rule) -> Scan {
  Scan { series: Frozen.of(series), rule, tally: Tally {} }
}

pub spec fn Scan.is_of(self, series: Series, rule: Rule) -> Bool {
  identical(@series.value, series) and @rule == rule
}

pub fn Scan.verdict(self) -> Verdict? { @rule.verdict(@tally) }

pub fn Scan.batches_per_turn(self) -> Int { max(turn_cost / @series.batch_cost, 1) }

pub fn Scan.after_turn(self) -> Scan {
  claim identical(result.series, @series) and result.rule == @rule
  claim if @verdict() is none {
    result.tally.shuffles > @tally.shuffles
  } else {
    result.tally == @tally
  }

  var scan = self
  for _ in 0..@batches_per_turn() {
    if scan.verdict() is not none { break }
    scan.run_batch(scan.tally.shuffles / batch_size, (_, _) => {})
  }

  scan
}

// Runs a batch of shuffles, and shows `watch` each scored marker's sums. If that's the batch that
// the trait needs next, this counts its shuffles up to the one that settles the verdict.
pub fn Scan.run_batch(edit self, batch: Int, watch: fn(ScoredIndex, Lanes)) {
  claim identical(@series, old @series) and @rule == old @rule
  claim if (old self).verdict() is none and batch == old @tally.shuffles / batch_size {
    @tally.shuffles > old @tally.shuffles
  }

  outcomes = @series.run_batch(batch, watch)
  while @tally.shuffles / batch_size == batch and @verdict() is none {
    outcome = outcomes[@tally.shuffles % batch_size]
    @tally = Tally {
      shuffles: @tally.shuffles + 1,
      beat: @tally.beat + Int(outcome is :beat),
      tied: @tally.tied + Int(outcome is :tied),
    }
  }
}

// However their work was split into turns, two finished scans of one series have the same counts.
pub proof fn turns_dont_matter(a: Scan, b: Scan) {
  require identical(a.series, b.series), a.rule == b.rule
  claim if a.verdict() is not none and b.verdict() is not none { a.tally == b.tally }
}

// A scan ends as it would without `confirm`, unless that's with a link in too few shuffles.
pub proof fn confirm_only_delays_links(usual: Scan, confirmed: Scan) {
  require identical(usual.series, confirmed.series)
  require usual.rule == Rule { ..confirmed.rule, confirm: 1 }
  require usual.verdict() is not none, confirmed.verdict() is not none
  claim if usual.verdict() is some(:linked) and usual.tally.shuffles < confirmed.rule.confirm {
    confirmed.tally.shuffles > usual.tally.shuffles
  } else {
    confirmed.verdict() == usual.verdict() and confirmed.tally == usual.tally
  }
}

pub spec fn Scan.continues(self, start: Scan) -> Bool {
  identical(@series, start.series) and @rule == start.rule
}

// The tally counts the series' shuffles up to the first that gives a verdict, which is this one.
pub spec fn Scan.ends_with(self, verdict: Verdict, tally: Tally) -> Bool {
  tally.beat == count_of(@series.value, :beat, tally.shuffles)
    and tally.tied == count_of(@series.value, :tied, tally.shuffles)
    and @rule.verdict(tally) == verdict
    and every earlier in 0..tally.shuffles { is_open_after(@series.value, @rule, earlier) }
}

pub proof fn only_one_ending(scan: Scan, a: (Verdict, Tally), b: (Verdict, Tally)) {
  claim if scan.ends_with(a.0, a.1) and scan.ends_with(b.0, b.1) { a == b }
}

spec fn outcome_of(series: Series, number: Size) -> Outcome {
  series.outcome(number / batch_size, number % batch_size)
}

spec fn count_of(series: Series, outcome: Outcome, shuffles: Size) -> Int {
  if shuffles == 0 { return 0 }
  count_of(series, outcome, shuffles - 1) + Int(outcome_of(series, shuffles - 1) == outcome)
}

spec fn is_open_after(series: Series, rule: Rule, shuffles: Size) -> Bool {
  every tally: Tally {
    if tally.shuffles == shuffles
        and tally.beat == count_of(series, :beat, shuffles)
        and tally.tied == count_of(series, :tied, shuffles) {
      rule.verdict(tally) is none
    }
  }
}
