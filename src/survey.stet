// Scores every marker against the real measurements, and finds the peak.
import ./score { Score, Scorer }
import ./study { Marker }
import ./plot { Plot }

// A marker, by its index in the study, and its LOD.
pub data Scored { marker: Size, lod: F64 }

// An index into a survey's `scored`. Regions, gauges and shuffles all know a marker by it. It isn't
// the marker's index in the study, since a skipped marker gets none.
pub type ScoredIndex = Size

pub data Survey {
  scorer: Scorer,
  scored: List<Scored>,  // This leaves out the markers that have no score.
  peak: Scored,          // the first of the highest
  peak_score: Score,
}

pub table Untestable | reason: Str {
  flat_trait         | "no plot has two different measurements"
  flat_markers       | "no marker differs among the measured plants of any plot"
}

pub fn Survey.new(markers: [Marker], plots: [Plot]) -> Survey {
  scorer = Scorer(plots)
  if not scorer.has_variation() { fail Untestable.flat_trait }

  var scored = List<Scored>(), best: (Scored, Score)? = none
  for index, marker in markers {
    score = scorer.score(marker.from_b) else continue
    entry = Scored { marker: index, lod: scorer.lod(score) }
    scored.push(entry)
    if best is some((_, highest)) and not score.beats(highest) { continue }
    best = (entry, score)
  }

  (peak, peak_score) = best else fail Untestable.flat_markers
  Survey { scorer, scored, peak, peak_score }
}

// Works out a scored marker's exact score again, given the markers that were surveyed.
//
// The repeat saves memory. A survey keeps only LODs, because a Score holds three big numbers, and
// keeping 100,000 of them would add about 18 MiB to a call.
pub fn Survey.rescore(self, markers: [Marker], entry: Scored) -> Score {
  @scorer.score(markers[entry.marker].from_b) else panic("the survey scored this marker")
}
