// Finds the separate peaks of one chromosome, and the span of each. It sees only the LODs of the
// chromosome's positions, in map order, and knows a position by its index.

const lod_drop = 1.5

// The score has to fall by more than this between two peaks. It's at least `lod_drop`, so the cut
// between them is never among the strong positions of either.
pub type Dip = F64 where lod_drop <= it <= F64.max_value()

// A peak, and the two ends of its region.
pub data Span { peak: Size, from: Size, to: Size }

// Returns a span for each peak that reaches `min_lod`, in map order.
pub fn spans(lods: [F64], min_lod: F64, dip: Dip) -> List<Span> {
  require every lod in lods { lod >= 0.0 }

  // Every separate peak that reaches `min_lod` has a span, and nothing else has.
  claim every at in 0..lods.size {
    if lods[at] >= min_lod and is_separate(lods, at, dip) {
      any span in result { span.peak == at }
    }
  }

  claim every span in result {
    span.from <= span.peak <= span.to < lods.size
      and lods[span.peak] >= min_lod
      and is_separate(lods, span.peak, dip)
  }

  // No peak has two spans, and two spans share at most an end.
  claim every at, span in result {
    every earlier in result[..at] { earlier.peak < span.peak and earlier.to <= span.from }
  }

  peaks = separate_peaks(lods, dip).filter(peak => lods[peak] >= min_lod)
  var found = List<Span>(), start = 0
  for at, peak in peaks {
    invariant found.size == at and (at == peaks.size or start <= peaks[at])
    invariant every done, span in found {
      span.peak == peaks[done] and span.from <= span.peak <= span.to <= start < lods.size
    }

    end = if at + 1 < peaks.size { cut_between(lods, peak, peaks[at + 1]) } else { lods.size - 1 }
    found.push(support_interval(lods, peak, start, end))
    start = end
  }

  found
}

// On the way to each position that outranks this one, the score falls by more than `dip`.
spec fn is_separate(lods: [F64], at: Int, dip: Dip) -> Bool {
  0 <= at < lods.size and every other in 0..lods.size {
    if lods[other] > lods[at] or (lods[other] == lods[at] and other < at) {
      any low in min(at, other) + 1..max(at, other) { lods[low] < lods[at] - dip }
    }
  }
}

// Takes one pass, since a chromosome may have 100,000 positions. A new position can only add a peak
// or take the place of the latest, because a dip already shields the earlier ones.
fn separate_peaks(lods: [F64], dip: Dip) -> List<Size> {
  proved require every lod in lods { lod >= 0.0 }
  claim every at in 0..lods.size { result.has(at) == is_separate(lods, at, dip) }
  claim every peak in result { peak < lods.size }
  claim every at, peak in result {
    every before in result[..at] { before < peak }
  }

  if lods.is_empty() { return [] }

  var earlier = List<Size>(), latest = 0
  var valley = 0      // the lowest position since the latest peak
  spec var wall = -1  // the dip before the latest peak
  for at, lod in lods {
    invariant latest <= valley <= max(at - 1, 0) and is_clear_before(lods, wall, latest, dip)
    invariant every since in latest..at { lods[valley] <= lods[since] <= lods[latest] }
    invariant if lods[valley] < lods[latest] - dip {
      every since in valley..at { lods[valley] >= lods[since] - dip }
    }

    invariant every peak in earlier { peak < latest and is_separate(lods, peak, dip) }
    invariant every done in 0..at {
      if is_separate(lods, done, dip) { done == latest or earlier.has(done) }
    }

    if is_far_below(lods[valley], lods[latest], dip) and is_far_below(lods[valley], lod, dip) {
      // The valley shields the latest peak from all that comes after it.
      proof between_dips(lods, wall, latest, valley, dip)
      prove every since in valley..at { lods[since] < lod } by {
        keeps_order(lod, lods[since], dip)
      }

      spec wall = valley
      earlier.push(latest)
      latest = at
    } else if lod > lods[latest] {
      prove lods[latest] - dip <= lod - dip
      proof outranked(lods, latest, at, dip)
      latest = at
    } else {
      prove lod - dip <= lods[latest] - dip
      prove at == latest or not is_separate(lods, at, dip) by { outranked(lods, at, latest, dip) }
    }

    if latest == at or lod < lods[valley] { valley = at }
  }

  proof between_dips(lods, wall, latest, lods.size, dip)
  earlier + [latest]
}

// Nothing outranks the peak back to `wall`, which is a dip or is just off the chromosome.
spec fn is_clear_before(lods: [F64], wall: Int, peak: Int, dip: Dip) -> Bool {
  -1 <= wall < peak < lods.size
    and (wall == -1 or lods[wall] < lods[peak] - dip)
    and every at in wall + 1..peak { lods[at] < lods[peak] }
}

proof fn between_dips(lods: [F64], wall: Int, peak: Int, end: Int, dip: Dip) {
  require is_clear_before(lods, wall, peak, dip), peak <= end <= lods.size
  require end == lods.size or lods[end] < lods[peak] - dip
  require every at in peak..end { lods[at] <= lods[peak] }
  claim is_separate(lods, peak, dip)
}

proof fn keeps_order(a: F64, b: F64, dip: Dip) {
  claim if a <= b { a - dip <= b - dip }
}

proof fn outranked(lods: [F64], at: Int, other: Int, dip: Dip) {
  require 0 <= at < lods.size, 0 <= other < lods.size
  claim if (lods[other] > lods[at] or (lods[other] == lods[at] and other < at))
      and (every low in min(at, other) + 1..max(at, other) { lods[low] >= lods[at] - dip }) {
    not is_separate(lods, at, dip)
  }
}

// Any finite score is far below Infinity, and Infinity isn't far below itself.
fn is_far_below(low: F64, high: F64, dip: Dip) -> Bool { low < high - dip }

// Returns the first of the lowest positions between two peaks.
fn cut_between(lods: [F64], left: Size, right: Size) -> Size {
  claim left <= result < right <= lods.size

  left + (lods[left..right].find_min_by(lod => lod) else panic("the peaks are apart"))
}

// Spans the positions in `start..=end` that are within `lod_drop` of the peak. It reaches one
// position further each way, because the gene may lie anywhere in the gap before the score falls.
fn support_interval(lods: [F64], peak: Size, start: Size, end: Size) -> Span {
  proved require start <= peak <= end < lods.size and lods[peak] >= 0.0
  claim result.peak == peak and start <= result.from <= peak <= result.to <= end

  side = lods[start..end + 1]
  cutoff = lods[peak] - lod_drop
  first = start + (side.find_where(lod => lod >= cutoff) else panic("the peak is one"))
  last = start + (side.find_last_where(lod => lod >= cutoff) else panic("the peak is one"))
  Span { peak, from: max(first - 1, start), to: min(last + 1, end) }
}
