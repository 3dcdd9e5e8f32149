// Picks out the stretches of chromosome that are worth a closer look.
import ./study { Marker }
import ./survey { Scored }

const lod_drop = 1.5

pub data Region { best: Scored, from: F64, to: F64 }

// Returns a region for each chromosome whose best marker reaches `min_lod`, strongest first.
pub fn promising(markers: [Marker], scored: [Scored], min_lod: F64) -> List<Region> {
  var regions = List<Region>()
  for _, chromosome in scored.group_by(entry => markers[entry.marker].chromosome) {
    region =
      support_interval(markers, chromosome.sorted_by(entry => markers[entry.marker].position))
    if region.best.lod >= min_lod { regions.push(region) }
  }

  regions.sorted_by(region => -region.best.lod)
}

// Spans the markers within `lod_drop` of the chromosome's best. It reaches one position further
// each way, because the gene may lie anywhere in the gap before the score falls. Several markers
// may share a position.
fn support_interval(markers: [Marker], in_order: [Scored]) -> Region {
  best = in_order.max_by(entry => entry.lod) else panic("a chromosome has a marker")
  cutoff = best.lod - lod_drop
  positions = in_order.map(entry => markers[entry.marker].position)
  first = in_order.find_where(entry => entry.lod >= cutoff) else panic("the best is one")
  last = in_order.find_last_where(entry => entry.lod >= cutoff) else panic("the best is one")
  Region {
    best,
    from: positions.last_where(position => position < positions[first]) else positions[first],
    to: positions.first_where(position => position > positions[last]) else positions[last],
  }
}
