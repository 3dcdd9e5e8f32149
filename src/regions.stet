// Picks out the stretches of chromosome that are worth a closer look.
import ./peaks { Dip }
import ./study { Marker }
import ./survey { Scored, ScoredIndex }

pub data Region { best: ScoredIndex, from: F64, to: F64 }

// Returns a region for each separate peak that reaches `min_lod`, strongest first.
pub fn promising(markers: [Marker], scored: [Scored], min_lod: F64, dip: Dip) -> List<Region> {
  var regions = List<Region>()
  in_order = in_map_order(markers, scored)
  for chromosome in in_order.chunks_by(at => markers[scored[at].marker].chromosome[..]) {
    curve = best_at_each_position(markers, scored, chromosome)
    for span in peaks.spans(curve.map(at => scored[at].lod), min_lod, dip) {
      regions.push(Region {
        best: curve[span.peak],
        from: position(markers, scored[curve[span.from]]),
        to: position(markers, scored[curve[span.to]]),
      })
    }
  }

  regions.sorted_by(region => -scored[region.best].lod)
}

// Sorts the markers by chromosome and then by position. The chromosomes go in the order in which
// their first scored markers were sent. One sorted list takes less memory than a list for each.
fn in_map_order(markers: [Marker], scored: [Scored]) -> List<ScoredIndex> {
  var numbers = Map<Str, Size>()
  chromosomes =
    scored.map(entry => numbers.get_or_insert(markers[entry.marker].chromosome, numbers.size))
  var order = List.filled_by(scored.size, at => ScoredIndex(at))
  order.sort_by(at => (chromosomes[at], position(markers, scored[at])))
  order
}

// Takes a chromosome's markers in map order, and returns one for each position. Of those that tie,
// it's the first sent.
fn best_at_each_position(
  markers: [Marker],
  scored: [Scored],
  chromosome: [ScoredIndex],
) -> List<ScoredIndex> {
  chromosome
    .chunks_by(at => position(markers, scored[at]))
    .map(sharing => sharing.max_by(at => scored[at].lod) else panic("a position has a marker"))
}

fn position(markers: [Marker], entry: Scored) -> F64 { markers[entry.marker].position }
