// Returns each region as its peak and its two ends.
fn regions_of(lods: [F64], dip: Dip = 4.0, min_lod: F64 = 2.0) -> List<(Int, Int, Int)> {
  spans(lods, min_lod, dip).map(span => (Int(span.peak), Int(span.from), Int(span.to)))
}

test "a fall of exactly the dip doesn't separate two peaks" {
  expect regions_of([9.0, 2.0, 6.0]) == [(0, 0, 1)]
  expect regions_of([9.0, 1.999, 6.0]) == [(0, 0, 1), (2, 1, 2)]
  expect regions_of([6.0, 2.0, 9.0]) == [(2, 1, 2)]
  expect regions_of([6.0, 1.999, 9.0]) == [(0, 0, 1), (2, 1, 2)]
}

test "any finite score separates two infinite peaks, however large the dip" {
  infinity = F64.infinity()
  dip: Dip = each(1.5, F64.max_value())
  expect regions_of([infinity, 900.0, infinity], dip) == [(0, 0, 1), (2, 1, 2)]
  expect regions_of([infinity, infinity, 900.0], dip) == [(0, 0, 2)]
}

test "a peak that just reaches min_lod has a region, and one that doesn't makes no cut" {
  expect regions_of([9.0, 0.0, 8.0, 0.0], min_lod: 8.0) == [(0, 0, 1), (2, 1, 3)]
  expect regions_of([9.0, 0.0, 8.0, 0.0], min_lod: 8.5) == [(0, 0, 3)]
  expect regions_of([9.0, 0.0, 8.0, 0.0], min_lod: 9.5) == []
}

// Searching outward from each position would take billions of steps on these.
test "the longest chromosome is quick, whatever shape its scores have" {
  size = 100_000
  expect regions_of(List.filled(size, 9.0)) == [(0, 0, size - 1)]

  slope = List.filled_by(size, at => 9.0 + F64(at) / 1e6)
  expect regions_of(slope) == [(size - 1, 0, size - 1)]
  expect regions_of(slope.reversed()) == [(0, 0, size - 1)]

  teeth = List.filled_by(size, at => if at % 2 == 0 { slope[at] } else { 0.0 })
  expect regions_of(each(teeth, teeth.reversed())).size == size / 2
}
