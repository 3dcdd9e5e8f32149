// Finds the separate peaks of one chromosome, and the span of each. It sees only the LODs of the
// chromosome's positions, in map order, and knows a position by its index.

const lod_drop = 1.5

// The score has to fall by more than this between two peaks. It's at least `lod_drop`, so the cut
// between them is never among the strong positions of either.
pub type Dip = F64 where lod_drop <= it <= F64.max_value()

// A peak, and the two ends of its region.
pub data Span { peak: Size, from: Size, to: Size }

// Returns a span for each peak that reaches `min_lod`, in map order.
pub fn spans(lods: [F64], min_lod: F64, dip: Dip) -> List<Span> {
  peaks = separate_peaks(lods, dip).filter(peak => lods[peak] >= min_lod)
  var found = List<Span>(), start = 0
  for at, peak in peaks {
    end = if at + 1 < peaks.size { cut_between(lods, peak, peaks[at + 1]) } else { lods.size - 1 }
    found.push(support_interval(lods, peak, start, end))
    start = end
  }

  found
}

// Takes one pass, since a chromosome may have 100,000 positions. A new position can only add a peak
// or take the place of the latest, because a dip already shields the earlier ones.
fn separate_peaks(lods: [F64], dip: Dip) -> List<Size> {
  if lods.is_empty() { return [] }

  var earlier = List<Size>(), latest = 0
  var valley = 0  // the lowest position since the latest peak
  for at, lod in lods {
    if is_far_below(lods[valley], lods[latest], dip) and is_far_below(lods[valley], lod, dip) {
      earlier.push(latest)
      latest = at
    } else if lod > lods[latest] {
      latest = at
    }

    if latest == at or lod < lods[valley] { valley = at }
  }

  earlier + [latest]
}

// Any finite score is far below Infinity, and Infinity isn't far below itself.
fn is_far_below(low: F64, high: F64, dip: Dip) -> Bool { low < high - dip }

// Returns the first of the lowest positions between two peaks.
fn cut_between(lods: [F64], left: Size, right: Size) -> Size {
  left + (lods[left..right].find_min_by(lod => lod) else panic("the peaks are apart"))
}

// Spans the positions in `start..=end` that are within `lod_drop` of the peak. It reaches one
// position further each way, because the gene may lie anywhere in the gap before the score falls.
fn support_interval(lods: [F64], peak: Size, start: Size, end: Size) -> Span {
  side = lods[start..end + 1]
  cutoff = lods[peak] - lod_drop
  first = start + (side.find_where(lod => lod >= cutoff) else panic("the peak is one"))
  last = start + (side.find_last_where(lod => lod >= cutoff) else panic("the peak is one"))
  Span { peak, from: max(first - 1, start), to: min(last + 1, end) }
}
