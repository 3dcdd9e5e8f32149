// Counts one series of shuffles against many scores, and rules on each as soon as it's decided.
//
// The scores are the rungs of a ladder, numbered from the weakest. A shuffle that reaches a rung
// reaches all those below it, so rungs become hopeless from the bottom up, and linked from the top
// down. Only the two ends of the open stretch need watching, however many rungs there are.
import ./landings { Landings, Place, is_tally_of, reached_less }
import ./verdict { Rule, Tally, Verdict }

pub data Ruling { verdict: Verdict, tally: Tally }

pub type Panel {
  pub readonly rule: Rule,
  pub readonly landings: Landings,
  pub readonly rulings: List<Ruling?>,  // for each rung
}
  claim are_sound(@rulings, @landings, @rule)

  // A rung is never linked while a stronger one isn't, nor hopeless while a weaker one isn't.
  claim every strong in 0..@rulings.size {
    every weak in 0..strong {
      (not has(@rulings[weak], :linked) or has(@rulings[strong], :linked))
        and (not has(@rulings[strong], :hopeless) or has(@rulings[weak], :hopeless))
    }
  }

  // No rung is linked with fewer shuffles than the caller asked for.
  claim every ruling in @rulings {
    if ruling is some(Ruling { verdict: :linked, tally }) { tally.shuffles >= @rule.confirm }
  }

  // Each rung is ruled on at the shuffle that would decide it if it were alone.
  claim are_prompt(@rulings, @landings.places, @landings.shuffles + 1, @rule)

  claim if @landings.is_open() {
    @landings.shuffles < @rule.budget and none_undecided(@rulings)
  }

pub fn Panel.new(rungs: Size, rule: Rule) -> Panel {
  claim result.rule == rule and result.rulings.size == rungs and result.landings.shuffles == 0
  claim every ruling in result.rulings { ruling is none }

  Panel { rule, landings: Landings(rungs), rulings: List.filled(rungs, none) }
}

pub fn Panel.is_open(self) -> Bool {
  claim result == any ruling in @rulings { ruling is none }

  @landings.is_open()
}

// Counts the next shuffle, unless every rung already has its ruling.
pub fn Panel.count(edit self, place: Place) {
  claim @landings.places
    == if (old self).is_open() { old @landings.places + [place] } else { old @landings.places }
  claim @follows(old self)

  if not @is_open() { return }

  @landings.add(place)
  spec places = @landings.places
  prove every n in 0..places.size { places[..n] == (old @landings.places)[..n] }
  while @landings.is_open() and @rule.verdict(@landings.lowest()) is some(:hopeless) {
    invariant @landings.places == places and keeps(@rulings, old @rulings)
    invariant are_sound(@rulings, @landings, @rule) and none_undecided(@rulings)
    invariant are_prompt(@rulings, places, places.size, @rule)
    decreases @landings.high - @landings.low

    @rulings[@landings.low] = Ruling { verdict: :hopeless, tally: @landings.lowest() }
    @landings.close_lowest()
  }

  spec above_hopeless = @landings.low
  spec weakest = if @landings.is_open() { @landings.lowest() } else { Tally {} }
  while @landings.is_open() and @rule.verdict(@landings.highest()) is some(:linked) {
    invariant @landings.low == above_hopeless
    invariant if @landings.is_open() {
      is_tally_of(weakest, @landings.low, places)
        and weakest.shuffles == places.size
        and @rule.verdict(weakest) is not some(:hopeless)
    }

    invariant @landings.places == places and keeps(@rulings, old @rulings)
    invariant are_sound(@rulings, @landings, @rule) and none_undecided(@rulings)
    invariant are_prompt(@rulings, places, places.size, @rule)
    decreases @landings.high - @landings.low

    @rulings[@landings.high - 1] = Ruling { verdict: :linked, tally: @landings.highest() }
    @landings.close_highest()
  }

  // The rungs that are left lie between one that isn't hopeless and one that isn't linked.
  prove every rung in @landings.low..@landings.high {
    every tally: Tally {
      if @rule.is_orderly() and tally.shuffles == places.size and is_tally_of(tally, rung, places) {
        @rule.verdict(tally) is not some(:linked | :hopeless)
      }
    }
  } by {
    reached_less(places, @landings.low, rung)
    reached_less(places, rung, @landings.high - 1)
  }

  if @landings.shuffles < @rule.budget { return }

  spec first = @landings.low
  spec end = @landings.high
  while @landings.is_open() {
    invariant @landings.places == places and keeps(@rulings, old @rulings)
    invariant are_sound(@rulings, @landings, @rule)
      and first <= @landings.low
      and @landings.high == end
    invariant every rung, ruling in @rulings { has(ruling, :hopeless) == (rung < first) }
    invariant are_prompt(@rulings, places, places.size, @rule)
    decreases @landings.high - @landings.low

    @rulings[@landings.low] = Ruling { verdict: :undecided, tally: @landings.lowest() }
    @landings.close_lowest()
  }
}

// No ruling has changed or been lost since then.
pub spec fn Panel.follows(self, earlier: Panel) -> Bool {
  @rule == earlier.rule and keeps(@rulings, earlier.rulings)
}

spec fn keeps(rulings: [Ruling?], earlier: [Ruling?]) -> Bool {
  rulings.size == earlier.size
    and every rung, ruling in earlier { ruling is none or rulings[rung] == ruling }
}

// Just the closed rungs have rulings. Each has its rung's exact counts, which support its verdict.
spec fn are_sound(rulings: [Ruling?], landings: Landings, rule: Rule) -> Bool {
  landings.high <= rulings.size and every rung, ruling in rulings {
    (ruling is none) == (landings.low <= rung < landings.high)
      and has(ruling, :linked) == (rung >= landings.high)
      and if ruling is some(Ruling { verdict, tally }) {
        is_tally_of(tally, rung, landings.places)
          and if verdict is :undecided {
            tally.shuffles == rule.budget
          } else {
            tally.shuffles <= rule.budget and rule.verdict(tally) == verdict
          }
      }
  }
}

// The rule gave no verdict before a rung's ruling, or before `end` if the rung has none.
spec fn are_prompt(rulings: [Ruling?], places: [Place], end: Int, rule: Rule) -> Bool {
  not rule.is_orderly() or every rung, ruling in rulings {
    every tally: Tally {
      if is_tally_of(tally, rung, places) {
        if ruling is some(given) {
          (tally.shuffles >= given.tally.shuffles or rule.verdict(tally) is none)
            and (tally != given.tally or rule.verdict(tally) == given.verdict)
        } else {
          tally.shuffles >= end or rule.verdict(tally) is none
        }
      }
    }
  }
}

spec fn none_undecided(rulings: [Ruling?]) -> Bool {
  every ruling in rulings { not has(ruling, :undecided) }
}

spec fn has(ruling: Ruling?, verdict: Verdict) -> Bool {
  ruling is some(given) and given.verdict == verdict
}
