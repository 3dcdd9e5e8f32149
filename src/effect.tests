import big { Integer }
import ./model
import ./request { Grouped }
import ./samples { parse }

// Returns the effect of each marker, if it's scored.
fn effects_in(call: Str) -> List<Effect?> {
  request = parse("{call}\nscan")
  Grouped { plots, unit } = request.grouped()
  scorer = Scorer(plots)
  request.study.markers.map(marker => Effect(scorer, try scorer.score(marker.from_b), unit))
}

fn is_same(ours: Fraction, top: Integer, bottom: Integer) -> Bool {
  ours.top.mul(bottom) == top.mul(ours.bottom)
}

fn expect_model_effects(plants: [model.Plant]) {
  variation = model.variation(plants)
  explained = model.explained(plants)
  for marker, found in effects_in(model.call_text(plants)) {
    effect = found else continue
    tenths = model.effect(plants, marker)
    expect is_same(effect.difference, tenths.top, tenths.bottom.mul_int(10))
    share = (explained[marker] else panic("it's scored")).over(variation)
    expect is_same(effect.explained, share.top.mul_int(100), share.bottom)
  }
}

test "effects match the plain model" (seed: u64) {
  plants = model.field(seed)
  if model.is_testable(plants) { expect_model_effects(plants) }
}

test "effects match the plain model in a field of real size" {
  set_time_limit(120s)
  expect_model_effects(model.real_field(1, each(model.Trait.all)))
}

test "a plot that lacks either parent has no weight" {
  [some(effect)] =
    effects_in("plots n n s s\nmarker m 1 0 ABBB\ntrait t 3 1 90 94") else panic("it's scored")
  expect effect.difference.to_significant(6) == "-2"
  expect effect.explained.to_fixed(1) == "20.0"
}

test "an effect keeps its digits in the largest and the smallest units" {
  (values, difference) = each(
    ("-999999999999999 999999999999999", "2000000000000000"),
    ("0 1e-22", "0.0000000000000000000001"),
    ("0.1 1.100005", "1.00001"),
  )
  [some(effect)] =
    effects_in("plots n n\nmarker m 1 0 AB\ntrait t {values}") else panic("it's scored")
  expect effect.difference.to_significant(6) == difference
}

test "an effect of means is exact, and in the trait's own unit" {
  (power, difference) = each((0, "0.666666666666666667"), (13, "6666666666666.66667"))
  values = "0.3333333333333333e{power} 1e{power}"
  [some(effect)] =
    effects_in("plots n n\nmarker m 1 0 AB\ntrait t {values}") else panic("it's scored")
  expect effect.difference.to_significant(18) == difference
}
