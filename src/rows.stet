// A batch of shuffles, as a row for each plant and a lane for each shuffle.
import ./measurements { Value }
import ./shuffle { shuffled }
import ./study { Plant }
import ./plot { Plot, are_separate }

// This many shuffles run side by side, in the lanes of vector instructions.
pub const batch_size = 16

pub type Lanes = [Int; batch_size]

// Deals out the shuffles whose numbers start at `batch * batch_size`. A plant that wasn't measured
// has a row too, which must never be read.
pub fn deal(plots: [Plot], plant_count: Size, seed: u64, batch: Int) -> List<Lanes> {
  proved require are_separate(plots)
  claim result.size == plant_count
  claim every lane in 0..batch_size {
    holds(result, lane, plots, shuffled(plots, seed, batch * batch_size + lane))
  }

  // In every shuffle, a plot's plants have exactly that plot's measurements among them.
  claim every lane in 0..batch_size { stays_in_plots(result, lane, plots) }

  var rows = List<Lanes>.filled(plant_count, [0; batch_size])
  for lane in 0..batch_size {
    fill_lane(edit rows, lane, plots, shuffled(plots, seed, batch * batch_size + lane))
  }

  prove every lane in 0..batch_size { stays_in_plots(rows, lane, plots) } by {
    dealt_in_plots(rows, lane, plots, shuffled(plots, seed, batch * batch_size + lane))
  }

  rows
}

inline fn fill_lane(edit rows: List<Lanes>, lane: Int, plots: [Plot], dealt: [List<Value>]) {
  require 0 <= lane < batch_size
  proved require are_separate(plots), dealt.size == plots.size
  claim holds(rows, lane, plots, dealt) and differ_only_in(lane, rows, old rows)

  for index, values in dealt {
    for at, plant in plots[index].plants { rows[plant][lane] = values[at] }
  }
}

spec fn stays_in_plots(rows: [Lanes], lane: Int, plots: [Plot]) -> Bool {
  every plot in plots {
    is_permutation(plot.plants.map(plant => value_of(rows, plant, lane)), plot.values)
  }
}

pub spec fn value_of(rows: [Lanes], plant: Int, lane: Int) -> Int {
  if 0 <= plant < rows.size and 0 <= lane < batch_size { rows[plant][lane] } else { 0 }
}

// In this lane, each plot's plants have that plot's list of values.
spec fn holds(rows: [Lanes], lane: Int, plots: [Plot], dealt: [List<Value>]) -> Bool {
  dealt.size == plots.size
    and every index, plot in plots { gives(rows, lane, plot.plants, dealt[index]) }
}

spec fn gives(rows: [Lanes], lane: Int, plants: [Plant], values: [Value]) -> Bool {
  0 <= lane < batch_size
    and plants.size <= values.size
    and every at, plant in plants { plant < rows.size and rows[plant][lane] == values[at] }
}

spec fn differ_only_in(lane: Int, rows: [Lanes], earlier: [Lanes]) -> Bool {
  rows.size == earlier.size and every plant, row in rows {
    every other in 0..batch_size { other == lane or row[other] == earlier[plant][other] }
  }
}

proof fn dealt_in_plots(rows: [Lanes], lane: Int, plots: [Plot], dealt: [List<Value>]) {
  require holds(rows, lane, plots, dealt)
  require every index, plot in plots { is_permutation(dealt[index], plot.values) }
  claim stays_in_plots(rows, lane, plots)

  prove every index, plot in plots {
    plot.plants.map(plant => value_of(rows, plant, lane)) == dealt[index]
  }
}
