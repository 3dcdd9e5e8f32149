import ./model
import ./samples { series_of }

fn Series.outcomes(self, batch: Int) -> [Outcome; batch_size] {
  @run_batch(batch, (_, _) => {})
}

// Expects a batch to match the plain model, and returns its outcomes.
fn checked_batch(plants: [model.Plant], seed: u64, batch: Int) -> [Outcome; batch_size] {
  outcomes = series_of(model.call_text(plants), seed).outcomes(batch)
  expect outcomes.map(outcome => "{outcome.name}")
    == model.outcomes(plants, seed, batch * batch_size, (batch + 1) * batch_size)
  outcomes
}

test "each shuffle's outcome matches the plain model" (field: u64, seed: u64, batch: u8) {
  plants = model.field(field)
  if model.is_testable(plants) { _ = checked_batch(plants, seed, batch) }
}

test "outcomes match the plain model in a field of real size" (
  field: u64,
  kind: model.Trait,
  seed: u64,
  batch: u16,
) {
  set_time_limit(120s)
  _ = checked_batch(model.real_field(field, kind), seed, batch)
}

// These fields were picked because their shuffles don't all end the same way.
test "each kind of trait has shuffles on both sides of its peak in a field of real size" {
  set_time_limit(120s)
  (kind, field) = each((model.Trait.depth, 7), (:wilting, 2), (:death, 0), (:extreme, 8))
  outcomes = checked_batch(model.real_field(u64(field), kind), 1, 0)
  expect outcomes.has(:below) and outcomes.has(:beat)
  if kind is :death { expect outcomes.has(:tied) }
}

// Wherever the one high value lands, some marker sets that plant apart, as an A or as a B.
test "a tie at another marker is still a tie" {
  study = "plots n n n\nmarker a 1 0 BAA\nmarker b 1 1 BAB\nmarker c 2 0 AAB"
  values = each("0.7 0.1 0.1", "-999999999999999 999999999999999 999999999999999")
  expect series_of("{study}\ntrait t {values}", 1).outcomes(0).all(outcome => outcome is :tied)
}

test "no shuffle is below a peak of zero" {
  outcomes = series_of("plots n n n n\nmarker m 1 0 AABB\ntrait t 1 2 1 2", 1).outcomes(0)
  expect outcomes.has(:tied) and outcomes.has(:beat) and not outcomes.has(:below)
}

test "the largest sums don't overflow" {
  (most, odd) =
    each(("999999999999999", "-999999999999999"), ("-999999999999999", "999999999999999"))
  study = "plots {"n ".repeat(5_000)}\nmarker m 1 0 AA{"B".repeat(4_998)}"
  series = series_of("{study}\ntrait t {odd} {odd} {"{most} ".repeat(4_998)}", 1)
  expect series.outcomes(0).all(outcome => outcome is :below)
}
