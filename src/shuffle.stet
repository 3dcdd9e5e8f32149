// Deals a trait's measurements out again at random.
import random
import ./measurements { Value }
import ./plot { Plot }

// Returns what each plot's plants measure in the shuffle with this number. Each shuffle has a
// generator of its own, so it doesn't depend on which others have run, or where.
pub fn shuffled(plots: [Plot], seed: u64, number: Int) -> List<List<Value>> {
  claim result.size == plots.size
  claim every at, plot in plots { is_permutation(result[at], plot.values) }

  var rng = random.stream(seed, number), dealt = List<List<Value>>()
  for plot in plots {
    var values = plot.values
    rng.shuffle(edit values)
    dealt.push(values)
  }

  dealt
}
