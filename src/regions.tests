import bitset { BitSet }
import random
import ./region_model { Point }

// Takes each marker's chromosome, position and LOD. Returns each region's chromosome and ends.
fn regions_of(curve: [(Str, F64, F64)], dip: Dip = 4.0) -> List<(Text, F64, F64)> {
  markers = curve.map(((chromosome, position, _)) => Marker {
    name: "m",
    chromosome,
    position,
    from_b: BitSet(),
  })

  scored = List.filled_by(curve.size, marker => Scored { marker, lod: curve[marker].2 })
  promising(markers, scored, 3.0, dip)
    .map(region => (markers[region.best].chromosome, region.from, region.to))
}

test "a region ends one marker past a drop of 1.5, in whatever order the markers came" {
  lods = [0.1, 3.4, 3.5, 2.0, 5.0, 1.0, 0.5]
  curve = List.filled_by(lods.size, i => ("1", F64(10 * i), lods[i]))
  expect regions_of(each(curve, curve.reversed(), curve.sorted_by(point => point.2)))
    == [("1", 10.0, 50.0)]
}

test "regions come strongest first, stay on their chromosome and leave out weak ones" {
  curve = [("1", 0.0, 3.0), ("X", 5.0, 8.0), ("2", 7.0, 2.9), ("1", 9.0, 0.0)]
  expect regions_of(curve) == [("X", 5.0, 5.0), ("1", 0.0, 9.0)]
}

test "equally strong regions go by the chromosome that was sent first, and then by position" {
  curve = [
    ("X", 7.0, 8.0),
    ("1", 0.0, 8.0),
    ("1", 1.0, 0.0),
    ("1", 2.0, 9.0),
    ("X", 6.0, 0.0),
    ("X", 5.0, 8.0),
  ]
  expect regions_of(curve) == [("1", 1.0, 2.0), ("X", 5.0, 6.0), ("X", 6.0, 7.0), ("1", 0.0, 1.0)]
}

test "an infinite peak has a region too" {
  curve = [("1", 0.0, 9.0), ("1", 1.0, 9.0), ("1", 2.0, F64.infinity())]
  expect regions_of(curve) == [("1", 1.0, 2.0)]
}

test "a weak marker at the peak's own position doesn't cut its region short" {
  shared = [("1", 10.0, 0.5), ("1", 10.0, 6.0), ("1", 10.0, 0.2)]
  expect regions_of([("1", 0.0, 0.1)] + shared + [("1", 20.0, 0.1)]) == [("1", 0.0, 20.0)]
}

test "on any map, a region has just the gaps that touch or lie between its strong markers" (
  points: List<(u8, u8)>,
  peak_at: u8,
) {
  others = points.map(((position, lod)) => ("1", F64(position % 8), F64(lod % 11) / 2.0))
  curve = others + [("1", F64(peak_at % 8), 6.0)]

  // No score is more than 6 below another, so there's one peak.
  [(_, from, to)] = regions_of(each(curve, curve.reversed()), 6.0) else panic("there's one region")
  strong = curve.filter(point => point.2 >= 4.5).map(point => point.1)
  var positions = curve.map(point => point.1).sorted()
  positions.dedup()
  expect positions.has(from) and positions.has(to)
  for at in 1..positions.size {
    (left, right) = (positions[at - 1], positions[at])
    expect (from <= left and right <= to)
      == (strong.any(position => position <= right) and strong.any(position => position >= left))
  }
}

fn expect_model_regions(points: [Point], min_lod: F64, dip: Dip) {
  markers = points.map(point => Marker {
    name: "m",
    chromosome: point.chromosome,
    position: point.position,
    from_b: BitSet(),
  })

  scored = points.map(point => Scored { marker: point.number, lod: point.lod })
  found = promising(markers, scored, min_lod, dip)
  expect found.map(region => (Int(region.best), region.from, region.to))
    == region_model.regions(points, min_lod, dip)

  for at, region in found {
    peak = points[region.best]
    expect region.from <= peak.position <= region.to
    for other in found[..at] {
      if points[other.best].chromosome != peak.chromosome { continue }
      expect other.to <= region.from or region.to <= other.from
    }
  }
}

// Scores and settings are in halves, so that ties and falls of exactly the dip are common.
test "on any map, the regions match the plain model and share at most an end" (seed: u64) {
  var rng = random.new(seed)
  points = List.filled_by(rng.between(1, 60), number => Point {
    number,
    chromosome: "{rng.below(3)}",
    position: F64(rng.between(-5, 15)),
    lod: if rng.chance(0.05) { F64.infinity() } else { F64(rng.below(20)) / 2.0 },
  })

  expect_model_regions(points, F64(rng.below(16)) / 2.0, F64(rng.between(3, 10)) / 2.0)
}

test "every short curve's regions match the plain model" {
  levels = [0.0, 1.5, 2.0, 3.5, F64.infinity()]
  for code in 0..levels.size.pow(6) {
    points = List.filled_by(6, number => Point {
      number,
      chromosome: "1",
      position: F64(number),
      lod: levels[code / levels.size.pow(number) % levels.size],
    })

    expect_model_regions(points, 2.0, 1.5)
  }
}
