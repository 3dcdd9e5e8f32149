// Judges every region on the trait's own shuffles, a turn at a time.
import ./effect { Effect }
import ./fraction { Fraction }
import ./gauges { Gauges }
import ./ladder { Climb, Ladder }
import ./panel { Panel, Ruling }
import ./regions { Region }
import ./replies
import ./request { Request }
import ./rows { batch_size }
import ./scan { Scan }
import ./survey { Survey }
import ./verdict { Verdict }

// What a call's setup has already worked out. `unit` is the value that a measurement of 1 became.
pub data Findings { survey: Survey, regions: List<Region>, unit: Fraction }

// A region's rung on the ladder, and the part of its line that's known before the first shuffle.
data Entry { rung: Size, description: Text }

pub type Judging { ladder: Frozen<Ladder>, entries: Frozen<List<Entry>>, panel: Panel }
  claim every entry in @entries.value { entry.rung < @panel.rulings.size }

pub fn Judging.new(request: Request, findings: Findings) -> Judging {
  claim result.entries.size == findings.regions.size and result.panel.rule == request.settings.rule
  claim every region in 0..result.entries.size { result.ruling(region) is none }

  Findings { survey, regions, unit } = findings
  markers = request.study.markers
  ladder = Ladder(Gauges(request.study, survey), regions.map(region => region.best))
  entries = regions.map(region => {
    best = survey.scored[region.best]
    effect = Effect(survey.scorer, survey.rescore(markers, best), unit)
    Entry {
      rung: ladder.rung_of(region.best),
      description: replies.description(markers, best, effect),
    }
  })

  panel = Panel(ladder.rung_count(), request.settings.rule)
  Judging { ladder: Frozen.of(ladder), entries: Frozen.of(entries), panel }
}

// What a turn leaves, and the lines that it ends with.
pub data Turn { scan: Scan, judging: Judging, lines: Text }

pub fn Judging.take_turn(self, start: Scan, batches: Int) -> Turn {
  claim result.scan.continues(start) and result.judging.follows(self)

  var scan = start, judging = self
  for _ in 0..batches {
    if judging.is_finished(scan) { break }
    judging.run_batch(edit scan)
  }

  judged = judging.judged_since(self)
  var lines = replies.judged(judged.map(((at, ruling)) => (@entries[at].description[..], ruling)))
  lines += judging.standing(scan)
  Turn { scan, judging, lines }
}

pub fn Judging.is_finished(self, scan: Scan) -> Bool {
  claim if result {
    every region in 0..@entries.size { @ruling(region) is not none }
  }

  scan.verdict() is not none and not @panel.is_open()
}

// The trait and the regions share each batch, and each counts as much of it as it needs.
fn Judging.run_batch(edit self, edit scan: Scan) {
  claim scan.continues(old scan) and @follows(old self)

  var climb = Climb(@ladder.value, @panel.landings.low, @panel.landings.high)
  scan.run_batch(@shuffles(scan) / batch_size, (at, sums) => climb.see(at, sums))
  for place in climb.places { @panel.count(place) }
}

fn Judging.shuffles(self, scan: Scan) -> Int { max(@panel.landings.shuffles, scan.tally.shuffles) }

// Returns the regions that have been judged since then, by their numbers, in their lines' order.
fn Judging.judged_since(self, earlier: Judging) -> List<(Size, Ruling)> {
  proved require @follows(earlier)

  // So a region gets its line in the turn that gives it its ruling, and in no other.
  claim every region in 0..@entries.size {
    result.count(line => line.0 == region)
      == Int(earlier.ruling(region) is none and @ruling(region) is not none)
  }

  claim every line in result { line.0 < @entries.size and @ruling(line.0) == line.1 }

  var judged = List<(Size, Ruling)>()
  for region in 0..@entries.size {
    invariant every other in 0..@entries.size {
      judged.count(line => line.0 == other)
        == Int(other < region and earlier.ruling(other) is none and @ruling(other) is not none)
    }

    if earlier.ruling(region) is none and @ruling(region) is some(ruling) {
      judged.push((region, ruling))
    }
  }

  judged.sort_by_int(((_, ruling)) => ruling.tally.shuffles)
  judged
}

fn Judging.ruling(self, region: Size) -> Ruling? { @panel.rulings[@entries[region].rung] }

// It has the same regions, and no ruling has changed or been lost since then.
spec fn Judging.follows(self, earlier: Judging) -> Bool {
  identical(@entries, earlier.entries) and @panel.follows(earlier.panel)
}

fn Judging.standing(self, scan: Scan) -> Text {
  if @is_finished(scan) {
    replies.summary(@shuffles(scan), @count(:linked), @count(:hopeless), @count(:undecided))
  } else {
    replies.open_regions(@shuffles(scan), @count(none))
  }
}

// Counts the regions that have this verdict, or that have none yet.
fn Judging.count(self, verdict: Verdict?) -> Int {
  @entries.count(entry => @panel.rulings[entry.rung]?.verdict == verdict)
}
