// A slow, plain version of the statistics, from their textbook definitions. It must call none of
// the server's code.
import big { Integer }
import random

pub data Plant { plot: Int, parents: List<Int>, measurement: Int? }  // A is 0, and B is 1.

pub data Fraction { top: Integer, bottom: Integer }  // The bottom is positive.

pub fn Fraction.compare(self, other: Fraction) -> Int {
  @top.mul(other.bottom).compare(other.top.mul(@bottom))
}

fn Fraction.plus(self, other: Fraction) -> Fraction {
  Fraction {
    top: @top.mul(other.bottom).add(other.top.mul(@bottom)),
    bottom: @bottom.mul(other.bottom),
  }
}

fn Fraction.times(self, other: Fraction) -> Fraction {
  Fraction { top: @top.mul(other.top), bottom: @bottom.mul(other.bottom) }
}

pub fn Fraction.over(self, other: Fraction) -> Fraction {
  @times(Fraction { top: other.bottom, bottom: other.top })
}

pub fn Fraction.to_float(self) -> F64 { @top.divide_to_float(@bottom) else panic("it fits") }

// Makes a small field with uneven plots, gaps and many ties. One in four is spread over some 200
// plants, most of which weren't measured.
pub fn field(seed: u64) -> List<Plant> {
  var rng = random.new(seed), plants = List<Plant>()
  markers = rng.between(1, 6)
  levels = rng.between(1, 4)
  for plot in 0..rng.between(1, 4) {
    measured = rng.between(1, 10)
    for at in 0..measured + rng.below(if seed % 4 == 3 { 90 } else { 3 }) {
      measurement: Int? = if at < measured { rng.between(-1, levels) } else { none }
      plants.push(Plant { plot, parents: List.filled_by(markers, _ => rng.below(2)), measurement })
    }
  }

  rng.shuffle(edit plants)
  plants
}

// Makes a small field whose measurements differ only in their last digits, apart from their signs.
// So many scores differ by less than a float can show.
pub fn lopsided_field(seed: u64) -> List<Plant> {
  var rng = random.new(seed)
  markers = rng.between(2, 12)
  plots = rng.between(1, 2)
  List.filled_by(rng.between(6, 30), _ => Plant {
    plot: rng.below(plots),
    parents: List.filled_by(markers, _ => rng.below(2)),
    measurement: (2 * rng.below(2) - 1) * (999_999_999_999_999 - rng.below(2)),
  })
}

// Any mean of up to ten whole numbers is a whole number of these parts.
const parts_in_one = 2520

// Makes a small field in which each plant has the mean of up to ten scores from 0 to 100. Its
// measurements are exact, in `parts_in_one`. The scores are mostly close, which makes many ties.
pub fn field_of_means(seed: u64) -> List<Plant> {
  var rng = random.new(seed)
  lowest = [0, 0, 9, 99, rng.below(100)][rng.below(5)]
  highest = if rng.chance(0.8) { lowest + 1 } else { 100 }
  most_scores = rng.between(1, 10)
  fewest_scores = if rng.chance(0.5) { most_scores } else { rng.between(1, most_scores) }
  field(seed).map(plant => {
    scores =
      List.filled_by(rng.between(fewest_scores, most_scores), _ => { rng.between(lowest, highest) })

    mean = scores.sum() * parts_in_one / scores.size
    Plant { ..plant, measurement: plant.measurement.map(_ => mean) }
  })
}

// The ways to write a mean to 15 or more significant digits.
pub type Spelling = shortest_float | rounded_to_15 | cut_at_15 | rounded_to_16 | rounded_to_20

// Writes a mean from `field_of_means`, times ten to this power.
pub fn mean_text(mean: Int, spelling: Spelling, power: Int) -> Text {
  (digits, rounding) = match spelling {
    :shortest_float => return "{F64(mean) / F64(parts_in_one)}e{power}"
    :rounded_to_15 => (15, parts_in_one / 2)
    :cut_at_15 => (15, 0)
    :rounded_to_16 => (16, parts_in_one / 2)
    :rounded_to_20 => (20, parts_in_one / 2)
  }

  places = digits - [1, 10, 100].count(whole => mean >= whole * parts_in_one)
  var shifted = i128(mean)
  for _ in 0..places { shifted *= 10 }
  "{(shifted + rounding) / parts_in_one}e{power - places}"
}

pub type Trait =
  | depth    // all different, and deeper in some plots than in others
  | wilting  // a score from 0 to 4
  | death    // 1 for a handful of plants and 0 for the rest, which makes many ties
  | extreme  // 15 digits, of either sign

const markers_per_chromosome = 50

// Makes a field like a real one: 200 to 400 plants in uneven plots, a tenth of them unmeasured, and
// 200 to 300 markers. Neighbors on a chromosome mostly come from one parent. No marker affects the
// trait, so shuffles land on both sides of its peak.
pub fn real_field(seed: u64, kind: Trait) -> List<Plant> {
  var rng = random.new(seed), plants = List<Plant>()
  markers = markers_per_chromosome * rng.between(4, 6)
  plots = rng.between(2, 8)
  for number in 0..rng.between(200, 400) {
    var parents = List<Int>(), parent = 0
    for marker in 0..markers {
      if rng.chance(if marker % markers_per_chromosome == 0 { 0.5 } else { 0.03 }) {
        parent = 1 - parent
      }

      parents.push(parent)
    }

    plot = min(rng.below(plots), rng.below(plots))
    value = match kind {
      :depth => 100_000 * plot + rng.below(300_000)
      :wilting => 10 * rng.below(5)
      :death => 10 * Int(number < 3)
      :extreme => rng.between(-999_999_999_999_999, 999_999_999_999_999)
    }

    is_missing = number >= 3 and rng.chance(0.1)
    plants.push(Plant { plot, parents, measurement: if is_missing { none } else { value } })
  }

  rng.shuffle(edit plants)
  plants
}

// Writes a field as the lines of a call, up to the scan line. Measurements go in tenths.
pub fn call_text(plants: [Plant], per_chromosome: Int = markers_per_chromosome) -> Text {
  study_text(plants, per_chromosome) + trait_text(plants, tenths => "{tenths}e-1")
}

pub fn study_text(plants: [Plant], per_chromosome: Int) -> Text {
  var text = "plots {plants.map(plant => "{plant.plot}").join(" ")}\n"
  for marker in 0..plants[0].parents.size {
    parents = plants.map(plant => if plant.parents[marker] == 0 { "A" } else { "B" }).join("")
    text.add("marker m{marker} {1 + marker / per_chromosome} {marker} {parents}\n")
  }

  text
}

pub fn trait_text(plants: [Plant], write: fn(Int) -> Text) -> Text {
  words = plants.map(plant => plant.measurement.map(number => write(number)) else "NA")
  "trait t {words.join(" ")}\n"
}

// Returns each plot's measured plants, in the order of the plots' first measured plants.
fn by_plot(plants: [Plant]) -> List<List<Plant>> {
  plants.filter(plant => plant.measurement is not none).group_by(plant => plant.plot).values()
}

// Returns each plant's distance from its plot's mean, times the plot's size.
fn centered(plots: [List<Plant>], number: fn(Plant) -> Int) -> List<List<Int>> {
  plots.map(plot => {
    total = plot.sum(plant => number(plant))
    plot.map(plant => plot.size * number(plant) - total)
  })
}

fn centered_trait(plots: [List<Plant>]) -> List<List<Int>> {
  centered(plots, plant => plant.measurement else panic("it was measured"))
}

// Multiplies two centered numbers for each plant, and adds up the products.
fn dot(xs: [List<Int>], ys: [List<Int>]) -> Fraction {
  var total = Fraction { top: Integer.from_int(0), bottom: Integer.from_int(1) }
  for plot, numbers in xs {
    var sum = Integer.from_int(0)
    for at, x in numbers { sum = sum.add(Integer.from_i128(i128(x) * ys[plot][at])) }
    total = total.plus(Fraction { top: sum, bottom: Integer.from_int(numbers.size.pow(2)) })
  }

  total
}

pub fn variation(plants: [Plant]) -> Fraction {
  ys = centered_trait(by_plot(plants))
  dot(ys, ys)
}

// Returns the sum of squares that each marker's regression explains, if it has one.
pub fn explained(plants: [Plant]) -> List<Fraction?> {
  plots = by_plot(plants)
  ys = centered_trait(plots)
  List.filled_by(plants[0].parents.size, marker => {
    xs = centered(plots, plant => plant.parents[marker])
    (xx, xy) = (dot(xs, xs), dot(xs, ys))
    if xx.top.is_zero() { return none }
    xy.times(xy).over(xx)
  })
}

// Returns each plot's mean of B plants less its mean of A plants, averaged with the weight
// a * b / (a + b).
pub fn effect(plants: [Plant], marker: Int) -> Fraction {
  var total = ratio(0, 1), weights = ratio(0, 1)
  for plot in by_plot(plants) {
    a = plot.filter(plant => plant.parents[marker] == 0).filter_map(plant => plant.measurement)
    b = plot.filter(plant => plant.parents[marker] == 1).filter_map(plant => plant.measurement)
    if a.is_empty() or b.is_empty() { continue }

    weight = ratio(a.size * b.size, a.size + b.size)
    total = total.plus(ratio(b.sum(), b.size).plus(ratio(-a.sum(), a.size)).times(weight))
    weights = weights.plus(weight)
  }

  total.over(weights)
}

fn ratio(top: Int, bottom: Int) -> Fraction {
  Fraction { top: Integer.from_int(top), bottom: Integer.from_int(bottom) }
}

pub fn peak(plants: [Plant]) -> Fraction? {
  scores = explained(plants).filter_map(score => score)
  scores.first_where(score => scores.all(other => score.compare(other) >= 0))
}

pub fn is_testable(plants: [Plant]) -> Bool {
  not variation(plants).top.is_zero() and peak(plants) is not none
}

fn shuffled(plants: [Plant], seed: u64, number: Int) -> List<Plant> {
  var rng = random.stream(seed, number), dealt = List<Plant>()
  for plot in by_plot(plants) {
    var measurements = plot.map(plant => plant.measurement)
    rng.shuffle(edit measurements)
    for at, plant in plot { dealt.push(Plant { ..plant, measurement: measurements[at] }) }
  }

  dealt
}

// Returns the highest score of the shuffle with this number.
pub fn highest(plants: [Plant], seed: u64, number: Int) -> Fraction {
  peak(shuffled(plants, seed, number)) else panic("it's testable")
}

// Returns how the shuffles with the numbers in `from..to` compare with the real peak.
pub fn outcomes(plants: [Plant], seed: u64, from: Int, to: Int) -> List<Text> {
  real = peak(plants) else panic("it's testable")
  List.filled_by(to - from, at => {
    lucky = highest(plants, seed, from + at)
    if lucky.compare(real) > 0 {
      "beat"
    } else if lucky.compare(real) == 0 {
      "tied"
    } else {
      "below"
    }
  })
}
