// Picks out the stretches of chromosome that are worth a closer look.
import ./study { Marker }
import ./survey { Scored }

const lod_drop = 1.5

pub data Region { best: Scored, from: F64, to: F64 }

// Returns a region for each chromosome whose best marker reaches `min_lod`, strongest first.
pub fn promising(markers: [Marker], scored: [Scored], min_lod: F64) -> List<Region> {
  var regions = List<Region>()
  for _, chromosome in scored.group_by(entry => markers[entry.marker].chromosome) {
    curve = best_at_each_position(markers, chromosome)
    lods = curve.map(entry => entry.lod)
    peak = lods.find_max_by(lod => lod) else panic("a chromosome has a marker")
    if lods[peak] < min_lod { continue }

    span = support_interval(lods, peak)
    regions.push(Region {
      best: curve[span.peak],
      from: markers[curve[span.from].marker].position,
      to: markers[curve[span.to].marker].position,
    })
  }

  regions.sorted_by(region => -region.best.lod)
}

// Returns one marker for each position, in map order. Of those that tie, it's the first sent.
fn best_at_each_position(markers: [Marker], chromosome: [Scored]) -> List<Scored> {
  in_order = chromosome.sorted_by(entry => markers[entry.marker].position)
  in_order
    .chunks_by(entry => markers[entry.marker].position)
    .map(sharing => sharing.max_by(entry => entry.lod) else panic("a position has a marker"))
}

// A region, as indexes into its chromosome's positions.
data Span { peak: Size, from: Size, to: Size }

// Spans the positions within `lod_drop` of the peak. It reaches one position further each way,
// because the gene may lie anywhere in the gap before the score falls.
fn support_interval(lods: [F64], peak: Size) -> Span {
  cutoff = lods[peak] - lod_drop
  first = lods.find_where(lod => lod >= cutoff) else panic("the peak is one")
  last = lods.find_last_where(lod => lod >= cutoff) else panic("the peak is one")
  Span { peak, from: max(first - 1, 0), to: min(last + 1, lods.size - 1) }
}
