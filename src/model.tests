// A slow, plain version of the statistics, from their textbook definitions. It must call none of
// the server's code.
import random

pub data Plant { plot: Int, parents: List<Int>, measurement: Int? }  // A is 0, and B is 1.

pub data Fraction { top: i128, bottom: i128 }

pub fn Fraction.compare(self, other: Fraction) -> i128 {
  (@top * other.bottom - other.top * @bottom).sign()
}

// A plot has at most 10 measured plants here, so this many times any plot's mean is whole.
const unit = 2520

// Makes a small field with uneven plots, gaps and many ties. One in four is spread over some 200
// plants, most of which weren't measured.
pub fn field(seed: u64) -> List<Plant> {
  var rng = random.new(seed), plants = List<Plant>()
  markers = rng.between(1, 6)
  levels = rng.between(1, 4)
  for plot in 0..rng.between(1, 4) {
    measured = rng.between(1, 10)
    for at in 0..measured + rng.below(if seed % 4 == 3 { 90 } else { 3 }) {
      measurement: Int? = if at < measured { rng.between(-1, levels) } else { none }
      plants.push(Plant { plot, parents: List.filled_by(markers, _ => rng.below(2)), measurement })
    }
  }

  rng.shuffle(edit plants)
  plants
}

// Writes a field as the lines of a call, up to the scan line. Measurements go in tenths.
pub fn call_text(plants: [Plant]) -> Text {
  var text = "plots {plants.map(plant => "{plant.plot}").join(" ")}\n"
  for marker in 0..plants[0].parents.size {
    parents = plants.map(plant => if plant.parents[marker] == 0 { "A" } else { "B" }).join("")
    text.add("marker m{marker} 1 {marker} {parents}\n")
  }

  words = plants.map(plant => plant.measurement.map(tenths => "{tenths}e-1") else "NA")
  text + "trait t {words.join(" ")}\n"
}

// Returns each measured plant's distance from its plot's mean, in units.
fn centered(plants: [Plant], number: fn(Plant) -> Int) -> List<Int> {
  measured = plants.filter(plant => plant.measurement is not none)
  measured.map(plant => {
    neighbors = measured.filter(other => other.plot == plant.plot)
    unit * number(plant) - unit * neighbors.sum(other => number(other)) / neighbors.size
  })
}

fn centered_trait(plants: [Plant]) -> List<Int> {
  centered(plants, plant => plant.measurement else panic("it was measured"))
}

fn dot(xs: [Int], ys: [Int]) -> i128 { List.filled_by(xs.size, i => xs[i] * ys[i]).sum() }

pub fn variation(plants: [Plant]) -> i128 {
  ys = centered_trait(plants)
  dot(ys, ys)
}

// Returns the sum of squares that each marker's regression explains, if it has one.
pub fn explained(plants: [Plant]) -> List<Fraction?> {
  ys = centered_trait(plants)
  List.filled_by(plants[0].parents.size, marker => {
    xs = centered(plants, plant => plant.parents[marker])
    if dot(xs, xs) == 0 { return none }
    Fraction { top: dot(xs, ys) * dot(xs, ys), bottom: dot(xs, xs) }
  })
}

pub fn peak(plants: [Plant]) -> Fraction? {
  scores = explained(plants).filter_map(score => score)
  scores.first_where(score => scores.all(other => score.compare(other) >= 0))
}

pub fn is_testable(plants: [Plant]) -> Bool { variation(plants) > 0 and peak(plants) is not none }

// Shuffles each plot's measurements, in the order of the plots' first measured plants.
fn shuffled(plants: [Plant], seed: u64, number: Int) -> List<Plant> {
  var rng = random.stream(seed, number), dealt = List<Plant>()
  for _, plot in plants
      .filter(plant => plant.measurement is not none)
      .group_by(plant => plant.plot) {
    var measurements = plot.map(plant => plant.measurement)
    rng.shuffle(edit measurements)
    for at, plant in plot { dealt.push(Plant { ..plant, measurement: measurements[at] }) }
  }

  dealt
}

pub fn outcome(plants: [Plant], seed: u64, number: Int) -> Text {
  real = peak(plants) else panic("it's testable")
  lucky = peak(shuffled(plants, seed, number)) else panic("it's testable")
  if lucky.compare(real) > 0 { "beat" } else if lucky.compare(real) == 0 { "tied" } else { "below" }
}
