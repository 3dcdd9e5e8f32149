// The lines that the server sends. README.md describes them.
import ./effect { Effect }
import ./panel { Ruling }
import ./regions { Region }
import ./request { Request }
import ./study { Marker }
import ./survey { Scored, Survey }
import ./verdict { Probability, Tally, Verdict }

// Returns all that's known before the first shuffle.
pub fn opening(request: Request, survey: Survey, regions: [Region], seed: u64) -> Text {
  markers = request.study.markers
  var text = started(request, survey, seed) + line(["peak", marker_fields(markers, survey.peak)])
  for region in regions {
    text += line([
      "region",
      marker_fields(markers, survey.scored[region.best]),
      "from={region.from} to={region.to}",
    ])
  }

  text
}

fn started(request: Request, survey: Survey, seed: u64) -> Text {
  readings = request.measured.readings
  line([
    "started",
    "trait={request.measured.name}",
    "measured={readings.count(reading => reading is not none)}",
    "missing={readings.count(reading => reading is none)}",
    "markers={survey.scored.size}",
    "skipped={request.study.markers.size - survey.scored.size}",
    "seed={seed}",
    "alpha={short(request.settings.rule.alpha)}",
    "budget={request.settings.rule.budget}",
  ])
}

pub fn progress(tally: Tally) -> Text { "progress {counts(tally)}\n" }

pub fn closing(verdict: Verdict, tally: Tally) -> Text {
  "verdict {verdict.name} {evidence(tally)}\n"
}

// Returns what a `judged` line says of a region's marker.
pub fn description(markers: [Marker], best: Scored, effect: Effect) -> Text {
  size = "effect={effect.difference.to_significant(6)} explained={effect.explained.to_fixed(1)}"
  var text = "{marker_fields(markers, best)} {size}"
  text.shrink_to_fit()  // A call may keep 100,000 of these.
  text
}

// Returns a line for each region, given its description.
pub fn judged(regions: [(Str, Ruling)]) -> Text {
  // A range of p-values takes a search, and thousands of regions may have the same counts.
  var text = "", written = Map<Tally, Text>()
  for (described, ruling) in regions {
    ending = written.get_or_insert_by(ruling.tally, () => evidence(ruling.tally))
    text.add("judged {ruling.verdict.name} {described} {ending}\n")
  }

  text
}

pub fn open_regions(shuffles: Int, open: Int) -> Text {
  "progress shuffles={shuffles} open={open}\n"
}

pub fn summary(shuffles: Int, linked: Int, hopeless: Int, undecided: Int) -> Text {
  "summary shuffles={shuffles} linked={linked} hopeless={hopeless} undecided={undecided}\n"
}

pub fn error(code: Str, reason: Str) -> Text { line(["error", code, reason]) }

fn marker_fields(markers: [Marker], scored: Scored) -> Text {
  marker = markers[scored.marker]
  place = "chromosome={marker.chromosome} position={marker.position}"
  "marker={marker.name} {place} lod={scored.lod.to_fixed(3)}"
}

fn evidence(tally: Tally) -> Text {
  (low, high) = tally.p_range()
  "{counts(tally)} p_low={short(low)} p_high={short(high)}"
}

fn counts(tally: Tally) -> Text {
  "shuffles={tally.shuffles} beat={tally.beat} tied={tally.tied}"
}

fn short(probability: Probability) -> Text { probability.text().without_trailing_zeros() }

fn line(words: [Text]) -> Text { words.join(" ") + "\n" }
