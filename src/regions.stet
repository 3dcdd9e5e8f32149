// Picks out the stretches of chromosome that are worth a closer look.
import ./peaks { Dip }
import ./study { Marker }
import ./survey { Scored, ScoredIndex }

pub data Region { best: ScoredIndex, from: F64, to: F64 }

// Returns a region for each separate peak that reaches `min_lod`, strongest first.
pub fn promising(markers: [Marker], scored: [Scored], min_lod: F64, dip: Dip) -> List<Region> {
  var regions = List<Region>()
  for _, chromosome in by_chromosome(markers, scored) {
    curve = best_at_each_position(markers, scored, chromosome)
    for span in peaks.spans(curve.map(at => scored[at].lod), min_lod, dip) {
      regions.push(Region {
        best: curve[span.peak],
        from: position(markers, scored[curve[span.from]]),
        to: position(markers, scored[curve[span.to]]),
      })
    }
  }

  regions.sorted_by(region => -scored[region.best].lod)
}

// The chromosomes are in the order in which their first scored markers were sent.
fn by_chromosome(markers: [Marker], scored: [Scored]) -> Map<Text, List<ScoredIndex>> {
  var groups = Map<Text, List<ScoredIndex>>()
  for at, entry in scored {
    groups.get_or_insert(markers[entry.marker].chromosome, []).push(at)
  }

  groups
}

// Returns one marker for each position, in map order. Of those that tie, it's the first sent.
fn best_at_each_position(
  markers: [Marker],
  scored: [Scored],
  chromosome: [ScoredIndex],
) -> List<ScoredIndex> {
  in_order = chromosome.sorted_by(at => position(markers, scored[at]))
  in_order
    .chunks_by(at => position(markers, scored[at]))
    .map(sharing => sharing.max_by(at => scored[at].lod) else panic("a position has a marker"))
}

fn position(markers: [Marker], entry: Scored) -> F64 { markers[entry.marker].position }
