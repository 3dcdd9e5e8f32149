import ./model
import ./samples { parse }

fn survey_of(call: Str) -> Survey {
  request = parse("{call}\nscan")
  Survey(request.study.markers, request.grouped().plots)
}

// The sum of squares is 17 around the mean, and 1 around the parents' means.
test "in one plot, the LOD is the classical one" {
  survey = survey_of("plots n n n n\nmarker m 1 0 AABB\ntrait t 1 2 5 6")
  expect (survey.peak.lod - 4.0 / 2.0 * F64(17).log10()).abs() < 1e-12
}

test "a wetter plot doesn't make a marker look linked" {
  study = "plots n n n n s s s s\nmarker m 1 0 AAABABBB"
  expect survey_of("{study}\ntrait t 1 2 3 2 92 91 92 93").peak.lod == 0.0
}

test "a missing measurement is as if the plant weren't there, and isn't zero" {
  without = survey_of("plots n n n n\nmarker m 1 0 AABB\ntrait t 1 2 5 6").peak
  expect survey_of("plots n n n n n\nmarker m 1 0 AABBB\ntrait t 1 2 NA 5 6").peak == without
  expect survey_of("plots n n n n n\nmarker m 1 0 AABBB\ntrait t 1 2 0 5 6").peak != without
}

test "a marker that explains everything has an infinite LOD" {
  expect survey_of("plots n n n n\nmarker m 1 0 AABB\ntrait t 1 1 4 4").peak.lod == F64.infinity()
}

test "a trait with nothing to compare is untestable" {
  study = "plots n n s s\nmarker m 1 0 AABB"
  expect survey_of(
    "{study}\ntrait t {each("NA NA NA NA", "1 NA 2 NA", "1 1 2 2")}"
  ) fails Untestable.flat_trait
  expect survey_of("{study}\ntrait t 1 2 3 4") fails Untestable.flat_markers
}

test "the scores and the peak match the plain model" (seed: u64) {
  expect_model_scores(model.field(seed))
}

test "the scores and the peak match the plain model in a field of real size" (
  seed: u64,
  kind: model.Trait,
) {
  set_time_limit(120s)
  expect_model_scores(model.real_field(seed, kind))
}

fn expect_model_scores(plants: [model.Plant]) {
  variation = model.variation(plants)
  if not model.is_testable(plants) {
    expect survey_of(model.call_text(plants)) fails Untestable(_)
    return
  }

  survey = survey_of(model.call_text(plants))
  explained = model.explained(plants)
  expect survey.scored.size == explained.count(score => score is not none)
  measured = plants.filter(plant => plant.measurement is not none)
  freedom = measured.size - Set.of(measured.map(plant => plant.plot)).size + 1
  for scored in survey.scored {
    part = explained[scored.marker] else panic("the model has no score for this marker")
    share = part.over(variation).to_float()
    expect (1.0 - F64(10).pow(-2.0 * scored.lod / F64(freedom)) - share).abs() < 1e-12
  }

  peak = model.peak(plants) else panic("it has a peak")
  expect explained.find_where(score => score is some(part) and part.compare(peak) == 0)
    == survey.peak.marker
}
