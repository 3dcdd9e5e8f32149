import ./model
import ./samples { trial_of }

test "each shuffle's outcome matches the plain model" (field: u64, seed: u64, batch: u8) {
  plants = model.field(field)
  if not model.is_testable(plants) { return }
  for lane, outcome in trial_of(model.call_text(plants), seed).run_batch(batch) {
    expect outcome.name == model.outcome(plants, seed, Int(batch) * batch_size + lane)
  }
}

// Wherever the one high value lands, some marker sets that plant apart, as an A or as a B.
test "a tie at another marker is still a tie" {
  study = "plots n n n\nmarker a 1 0 BAA\nmarker b 1 1 BAB\nmarker c 2 0 AAB"
  values = each("0.7 0.1 0.1", "-999999999999999 999999999999999 999999999999999")
  expect trial_of("{study}\ntrait t {values}", 1).run_batch(0).all(outcome => outcome is :tied)
}

test "no shuffle is below a peak of zero" {
  outcomes = trial_of("plots n n n n\nmarker m 1 0 AABB\ntrait t 1 2 1 2", 1).run_batch(0)
  expect outcomes.has(:tied) and outcomes.has(:beat) and not outcomes.has(:below)
}

test "the largest sums don't overflow" {
  (most, odd) =
    each(("999999999999999", "-999999999999999"), ("-999999999999999", "999999999999999"))
  study = "plots {"n ".repeat(5_000)}\nmarker m 1 0 AA{"B".repeat(4_998)}"
  trial = trial_of("{study}\ntrait t {odd} {odd} {"{most} ".repeat(4_998)}", 1)
  expect trial.run_batch(0).all(outcome => outcome is :below)
}
