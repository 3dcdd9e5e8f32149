import random
import ./ruling_model { ruling_alone }
import ./verdict { Alpha }

test "each rung gets the ruling that it would get alone, as soon as it would" (seed: u64) {
  var rng = random.new(seed)
  alphas: List<Alpha> = [0.000000001, 0.05, 0.3, 0.5, 0.9, 0.999999999]
  var rule = Rule { alpha: alphas[rng.below(alphas.size)], budget: rng.between(1, 600) }
  rule.confirm = each(1, rng.between(1, rule.budget))
  rungs = rng.below(30)
  reach = rng.between(1, 2 * rungs + 1)
  places = List.filled_by(rule.budget, _ => Place(min(rng.below(reach), rng.below(reach))))
  alone = List.filled_by(rungs, rung => ruling_alone(places, rule, place => place - (2 * rung + 1)))

  var panel = Panel(rungs, rule)
  for at, place in places {
    panel.count(place)
    for rung, ruling in alone {
      expect panel.rulings[rung] == if ruling.tally.shuffles <= at + 1 { ruling } else { none }
    }
  }

  expect not panel.is_open()
  expect panel.landings.shuffles == (alone.map(ruling => ruling.tally.shuffles).max() else 0)
}

test "the budget's last shuffle can still decide a rung" {
  var panel = Panel(3, Rule { alpha: 0.5, budget: 14 })
  for at in 0..14 { panel.count(2 + at % 2) }
  expect panel.rulings.filter_map(ruling => ruling) == [
    Ruling { verdict: :hopeless, tally: Tally { shuffles: 14, beat: 14 } },
    Ruling { verdict: :undecided, tally: Tally { shuffles: 14, tied: 7 } },
    Ruling { verdict: :linked, tally: Tally { shuffles: 14 } },
  ]
}
