// A slow, plain version of the rules for peaks and regions, from README.md's words. It must call
// none of the server's code.

// A scored marker. Its number is its place among those that were sent.
pub data Point { number: Int, chromosome: Text, position: F64, lod: F64 }

// Returns the number of each region's marker, and the region's ends, in the reply's order.
pub fn regions(points: [Point], min_lod: F64, dip: F64) -> List<(Int, F64, F64)> {
  var found = List<(Point, F64, F64)>()
  for _, markers in points.group_by(point => point.chromosome) {
    curve = markers
      .filter(point => stands_for_position(markers, point))
      .sorted_by(point => point.position)
    peaks = curve.filter(point => point.lod >= min_lod and is_separate(curve, point, dip))
    cuts = List.filled_by(max(peaks.size - 1, 0), at => cut(curve, peaks[at], peaks[at + 1]))
    for peak in peaks {
      strong = curve.filter(
        point => point.lod >= peak.lod - 1.5 and not cuts.any(at => is_between(at, point, peak))
      )
      (first, last) = (strong[0].position, strong[strong.size - 1].position)
      positions = curve.map(point => point.position)
      from = positions.last_where(position => position < first) else first
      to = positions.first_where(position => position > last) else last
      found.push((peak, from, to))
    }
  }

  found.sorted_by(region => -region.0.lod).map(((peak, from, to)) => (peak.number, from, to))
}

fn stands_for_position(markers: [Point], point: Point) -> Bool {
  not markers.any(
    other => other.position == point.position
      and (other.lod > point.lod or (other.lod == point.lod and other.number < point.number))
  )
}

fn outranks(a: Point, b: Point) -> Bool {
  a.lod > b.lod or (a.lod == b.lod and a.position < b.position)
}

fn is_between(point: Point, a: Point, b: Point) -> Bool {
  min(a.position, b.position) < point.position < max(a.position, b.position)
}

fn is_separate(curve: [Point], point: Point, dip: F64) -> Bool {
  curve
    .filter(other => outranks(other, point))
    .all(other => curve.any(low => is_between(low, point, other) and point.lod - low.lod > dip))
}

fn cut(curve: [Point], left: Point, right: Point) -> Point {
  curve
    .filter(point => is_between(point, left, right))
    .sorted_by(point => (point.lod, point.position))[0]
}
