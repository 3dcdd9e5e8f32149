// Judges every region on the trait's own shuffles, a turn at a time.
import ./effect { Effect }
import ./gauges { Gauges }
import ./ladder { Climb, Ladder }
import ./measurements
import ./panel { Panel, Ruling }
import ./regions { Region }
import ./replies
import ./request { Request }
import ./rows { batch_size }
import ./scan { Scan }
import ./score { Scorer }
import ./survey { Scored }
import ./verdict { Verdict }

pub data Findings { scored: List<Scored>, regions: List<Region> }

// A region's rung on the ladder, and the part of its line that's known before the first shuffle.
data Entry { rung: Size, description: Text }

pub type Judging { ladder: Frozen<Ladder>, entries: Frozen<List<Entry>>, panel: Panel }

pub fn Judging.new(request: Request, findings: Findings) -> Judging {
  Findings { scored, regions } = findings
  scorer = Scorer(request.plots())
  markers = request.study.markers
  chosen = regions.map(region => Size(scored.partition_point(it => it.marker < region.best.marker)))
  ladder = Ladder(Gauges(scorer, request.study, scored), chosen)
  unit = measurements.unit(request.measured.readings)
  entries = chosen.map(at => {
    score = scorer.score(markers[scored[at].marker].from_b) else panic("the survey scored it")
    description = replies.description(markers, scored[at], Effect(scorer, score, unit))
    Entry { rung: ladder.rung_of(at), description }
  })

  panel = Panel(ladder.rung_count(), request.settings.rule)
  Judging { ladder: Frozen.of(ladder), entries: Frozen.of(entries), panel }
}

// What a turn leaves, and the lines that it ends with.
pub data Turn { scan: Scan, judging: Judging, lines: Text }

pub fn Judging.take_turn(self, start: Scan, batches: Int) -> Turn {
  var scan = start, judging = self
  for _ in 0..batches {
    if judging.is_finished(scan) { break }
    judging.run_batch(edit scan)
  }

  var lines = replies.judged(judging.judged_since(self))
  lines += judging.standing(scan)
  Turn { scan, judging, lines }
}

pub fn Judging.is_finished(self, scan: Scan) -> Bool {
  scan.verdict() is not none and not @panel.is_open()
}

// The trait and the regions share each batch, and each counts as much of it as it needs.
fn Judging.run_batch(edit self, edit scan: Scan) {
  var climb = Climb(@ladder.value, @panel.low, @panel.high)
  scan.run_batch(@shuffles(scan) / batch_size, (at, sums) => climb.see(at, sums))
  for place in climb.places { @panel.count(place) }
}

fn Judging.shuffles(self, scan: Scan) -> Int { max(@panel.shuffles, scan.tally.shuffles) }

// Returns the regions that have been judged since then, in the order of their lines.
fn Judging.judged_since(self, earlier: Judging) -> List<(Str, Ruling)> {
  var judged = List<(Str, Ruling)>()
  for entry in @entries.value {
    if earlier.panel.rulings[entry.rung] is none and @panel.rulings[entry.rung] is some(ruling) {
      judged.push((entry.description, ruling))
    }
  }

  judged.sort_by_int(((_, ruling)) => ruling.tally.shuffles)
  judged
}

fn Judging.standing(self, scan: Scan) -> Text {
  if @is_finished(scan) {
    replies.summary(@shuffles(scan), @count(:linked), @count(:hopeless), @count(:undecided))
  } else {
    replies.open_regions(@shuffles(scan), @count(none))
  }
}

// Counts the regions that have this verdict, or that have none yet.
fn Judging.count(self, verdict: Verdict?) -> Int {
  @entries.count(entry => @panel.rulings[entry.rung]?.verdict == verdict)
}
