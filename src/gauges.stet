// Turns the sum of a marker's B plants into a score that's quick to compare with any other.
//
// Floats settle a comparison only if they're further apart than rounding could have put them. The
// rest are settled in exact fractions.
import big { Integer }
import ./fraction { Fraction }
import ./study { Study }
import ./survey { Survey }

// An estimate is off by under 7e-16 of itself, so this leaves room to spare for two of them.
const slack = 4e-15

// A score is (offset - remainder)² / balance, where the offset is the sum less a whole number.
// Markers with the same curve have the same score at the same offset. Both fields are scaled as in
// a Score.
type Curve { remainder: Integer, balance: Integer }

// One marker's curve, with what it takes to estimate its score.
pub type Gauge {
  curve: Size,
  center: Int,
  remainder: F64,
  weight: F64,
  real_sum: Int,
  pub readonly is_repeat: Bool,  // An earlier marker splits the plants alike, so it always ties.
}

// A score, exactly, and an estimate of its square root.
pub type Height { pub readonly point: Point, estimate: F64 }
pub data Point { curve: Size, offset: Int }

// There's a gauge for each scored marker, at its ScoredIndex.
pub type Gauges { scale: Integer, curves: List<Curve>, pub readonly each: List<Gauge> }

pub fn Gauges.new(study: Study, survey: Survey) -> Gauges {
  scale = survey.scorer.scale
  var curves = Map<Curve, Size>(), splits = Set<List<u64>>()
  each = survey.scored.map(entry => {
    from_b = study.markers[entry.marker].from_b
    score = survey.rescore(study.markers, entry)
    apart_from_first = if from_b.has(0) { from_b.complement(study.plant_count()) } else { from_b }

    // The nearest whole number leaves at most a half, so no estimate loses digits by subtracting.
    center = score.expected.div_rounded(scale, :half_even) else panic("the scale is positive")
    curve = Curve { remainder: score.expected.sub(center.mul(scale)), balance: score.balance }
    Gauge {
      curve: curves.get_or_insert(curve, curves.size),
      center: center.to_int() else panic("it fits in an Int"),
      remainder: curve.remainder.divide_to_float(scale) else panic("it's at most a half"),
      weight: (scale.divide_to_float(curve.balance) else panic("it's at most 2")).sqrt(),
      real_sum: score.sum,
      is_repeat: not splits.add(apart_from_first.key()),
    }
  })

  Gauges { scale, curves: curves.keys(), each }
}

pub inline fn Gauge.estimate(self, sum: Int) -> F64 {
  (F64(sum - @center) - @remainder).abs() * @weight
}

pub fn Gauge.height(self, sum: Int) -> Height {
  Height { point: Point { curve: @curve, offset: sum - @center }, estimate: @estimate(sum) }
}

pub fn Gauge.real_height(self) -> Height { @height(@real_sum) }

// A score whose estimate is under this is certainly lower.
pub fn Height.bar(self) -> F64 { @estimate * (1.0 - slack) }

// Returns a negative number if `a` is the lower, and zero if they're exactly equal.
pub fn Gauges.compare(self, a: Height, b: Height) -> Int {
  if a.estimate < b.bar() { return -1 }
  if b.estimate < a.bar() { return 1 }
  if a.point == b.point { return 0 }
  @exact(a.point).compare(@exact(b.point))
}

fn Gauges.exact(self, point: Point) -> Fraction {
  curve = @curves[point.curve]
  Fraction { top: @scale.mul_int(point.offset).sub(curve.remainder).pow(2), bottom: curve.balance }
}
