// Groups the plants that were measured by the plot that they grew in.
import ./measurements { Value }
import ./study { Plant, max_plants }

// The plants of one plot that were measured, and what each of them measured.
pub data Plot { name: Text, plants: List<Plant>, values: List<Value> }
  where plants.size == values.size

// No plant is listed twice, in one plot or in two.
pub spec fn are_separate(plots: [Plot]) -> Bool {
  every i, one in plots {
    every j, other in plots {
      every a, plant in one.plants {
        every b, twin in other.plants { plant != twin or (i == j and a == b) }
      }
    }
  }
}

pub fn group_by_plot(plot_of: [Text], values: [Value?]) -> List<Plot> {
  require plot_of.size == values.size, values.size <= max_plants

  // A plot holds only plants that grew there and were measured, each with its own measurement.
  claim every plot in result {
    every at, plant in plot.plants {
      plot_of.get(plant) == plot.name and plant < values.size and values[plant] == plot.values[at]
    }
  }

  // No measured plant is left out.
  claim every plant, value in values {
    value is none or any plot in result { plot.plants.has(plant) }
  }

  // No plot is split in two, and no plant is listed twice.
  claim every j in 0..result.size {
    every i in 0..j { result[i].name != result[j].name }
  }

  claim every plot in result {
    every at in 1..plot.plants.size { plot.plants[at - 1] < plot.plants[at] }
  }

  claim are_separate(result)

  var plots = List<Plot>()
  for plant, name in plot_of {
    invariant every plot in plots { plot == plot_named(plot.name, plot_of, values) }

    if values[plant] is not none and not plots.any(plot => plot.name == name) {
      plots.push(plot_named(name, plot_of, values))
    }
  }

  plots
}

fn plot_named(name: Str, plot_of: [Text], values: [Value?]) -> Plot {
  require plot_of.size == values.size, values.size <= max_plants
  claim result.name == name
  claim every plant, value in values {
    if value is not none and plot_of[plant] == name { result.plants.has(plant) }
  }

  var plants = List<Plant>(), measured = List<Value>()
  for plant in 0..values.size {
    if values[plant] is some(value) and plot_of[plant] == name {
      plants.push(plant)
      measured.push(value)
    }
  }

  Plot { name, plants, values: measured }
}
