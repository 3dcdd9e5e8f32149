// Picks out the stretches of chromosome that are worth a closer look.
import ./peaks { Dip }
import ./study { Marker }
import ./survey { Scored }

pub data Region { best: Scored, from: F64, to: F64 }

// Returns a region for each separate peak that reaches `min_lod`, strongest first.
pub fn promising(markers: [Marker], scored: [Scored], min_lod: F64, dip: Dip) -> List<Region> {
  var regions = List<Region>()
  for _, chromosome in scored.group_by(entry => markers[entry.marker].chromosome) {
    curve = best_at_each_position(markers, chromosome)
    for span in peaks.spans(curve.map(entry => entry.lod), min_lod, dip) {
      regions.push(Region {
        best: curve[span.peak],
        from: markers[curve[span.from].marker].position,
        to: markers[curve[span.to].marker].position,
      })
    }
  }

  regions.sorted_by(region => -region.best.lod)
}

// Returns one marker for each position, in map order. Of those that tie, it's the first sent.
fn best_at_each_position(markers: [Marker], chromosome: [Scored]) -> List<Scored> {
  in_order = chromosome.sorted_by(entry => markers[entry.marker].position)
  in_order
    .chunks_by(entry => markers[entry.marker].position)
    .map(sharing => sharing.max_by(entry => entry.lod) else panic("a position has a marker"))
}
