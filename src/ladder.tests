import random
import ./model
import ./samples { gauges_of, series_of }

// Puts some of a field's markers on a ladder, and expects a batch to land on each open rung, or on
// either side of it, as the plain model does.
fn expect_model_places(plants: [model.Plant], seed: u64, batch: Int) {
  if not model.is_testable(plants) { return }

  var rng = random.new(seed)
  scores = model.explained(plants).filter_map(score => score)
  chosen = List.filled_by(scores.size, at => Size(at)).filter(_ => rng.chance(0.8))
  ladder = Ladder(gauges_of(model.call_text(plants)), chosen)
  low = rng.below(ladder.rung_count() / 2 + 1)
  high = ladder.rung_count() - rng.below(ladder.rung_count() / 4 + 1)

  series = series_of(model.call_text(plants), seed)
  var climb = Climb(ladder, low, high)
  expect series.run_batch(batch, (at, sums) => climb.see(at, sums))
    == series.run_batch(batch, (_, _) => {})
  for lane, place in climb.places {
    highest = model.highest(plants, seed, batch * batch_size + lane)
    for at in chosen.filter(at => low <= ladder.rung_of(at) < high) {
      expect (place - place_on(ladder.rung_of(at))).sign() == highest.compare(scores[at]).sign()
    }
  }
}

test "shuffles land where the plain model's do" (field: u64, seed: u64, batch: u8) {
  expect_model_places(model.field(field), seed, batch)
}

test "rounding never decides where a shuffle lands" (field: u64, seed: u64, batch: u8) {
  expect_model_places(model.lopsided_field(field), seed, batch)
}

test "shuffles land where the plain model's do in a field of real size" (
  field: u64,
  kind: model.Trait,
  seed: u64,
) {
  set_time_limit(120s)
  expect_model_places(model.real_field(field, kind), seed, 0)
}

test "equal scores share a rung, even if their markers split the plants differently" {
  markers = "marker a 1 0 AAAB\nmarker b 1 1 ABBA\nmarker c 1 2 ABBB\nmarker d 1 3 AABB"
  ladder = Ladder(gauges_of("plots n n n n\n{markers}\ntrait t 1 2 5 6"), [0, 1, 2, 3])
  expect ladder.rung_count() == 3
  expect List.filled_by(4, at => ladder.rung_of(at)) == [1, 0, 1, 2]
}
