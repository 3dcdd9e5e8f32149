import random
import ./model
import ./samples { gauges_of }

fn expect_model_order(plants: [model.Plant]) {
  if not model.is_testable(plants) { return }

  gauges = gauges_of(model.call_text(plants))
  heights = gauges.each.map(gauge => gauge.real_height())
  scores = model.explained(plants).filter_map(score => score)
  for i, a in heights {
    for j, b in heights {
      expect gauges.compare(a, b).sign() == scores[i].compare(scores[j]).sign()
    }
  }
}

test "scores compare as the plain model's do" (seed: u64) { expect_model_order(model.field(seed)) }

test "scores that floats can't tell apart compare as the plain model's do" (seed: u64) {
  expect_model_order(model.lopsided_field(seed))
}

test "an estimate is as close as the slack allows for" (seed: u64, kind: model.Trait) {
  set_time_limit(120s)
  var rng = random.new(seed)
  gauges = gauges_of(model.call_text(model.real_field(seed, kind)))
  for gauge in gauges.each {
    for sum in [gauge.real_sum, gauge.center, gauge.center + 1, gauge.center - rng.below(1 << 60)] {
      height = gauge.height(sum)
      exact = gauges.exact(height.point)
      square = exact.top.divide_to_float(exact.bottom.mul(gauges.scale)) else panic("it fits")
      expect (height.estimate - square.sqrt()).abs() <= slack / 4.0 * height.estimate
    }
  }
}

test "a marker is a repeat if it's an earlier one, or that one with its parents swapped" {
  markers = "marker a 1 0 AABB\nmarker b 1 1 ABAB\nmarker c 1 2 BBAA\nmarker d 2 0 ABAB"
  gauges = gauges_of("plots n n n n\n{markers}\nmarker e 2 1 BBBA\ntrait t 1 2 5 6")
  expect gauges.each.map(gauge => gauge.is_repeat) == [false, false, true, true, false]
}
