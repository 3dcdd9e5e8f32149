import random
import ./model
import ./ruling_model { ruling_alone }
import ./samples { brief, parse }
import ./setup { Setup, prepare }
import ./verdict { Alpha, Rule }

// Returns the regions' markers, and the lines of all the turns, which have this many batches each.
fn judge(call: Str, seed: u64, batches: Int) -> (List<Size>, List<Text>, Scan) {
  request = parse(call)
  Setup { scan: start, findings, .. } = prepare(request, seed)
  var turn = Judging(request, findings).take_turn(start, batches), lines = turn.lines
  while not turn.judging.is_finished(turn.scan) {
    turn = turn.judging.take_turn(turn.scan, batches)
    lines += turn.lines
  }

  (
    findings.regions.map(region => findings.survey.scored[region.best].marker),
    lines.lines().map(line => brief(line, ["effect", "explained"])),
    turn.scan,
  )
}

// The lines that README.md describes, if a turn has this many shuffles.
fn model_lines(regions: [(Size, Ruling)], trait_shuffles: Int, turn: Int) -> List<Text> {
  most = max(trait_shuffles, regions.map(((_, ruling)) => ruling.tally.shuffles).max() else 0)
  var lines = List<Text>()
  for shuffles in 1..=most {
    for (marker, Ruling { verdict, tally }) in regions {
      counts = "shuffles={shuffles} beat={tally.beat} tied={tally.tied}"
      if tally.shuffles == shuffles {
        lines.push("judged {verdict.name} marker=m{marker} {counts}")
      }
    }

    open = regions.count(((_, ruling)) => ruling.tally.shuffles > shuffles)
    if shuffles % turn == 0 and shuffles < most {
      lines.push("progress shuffles={shuffles} open={open}")
    }
  }

  totals = Verdict.all.map(kind => "{kind.name}={regions.count(((_, it)) => it.verdict == kind)}")
  lines + ["summary shuffles={most} {totals.join(" ")}"]
}

// `call` is these plants' call, up to its scan line.
fn expect_model_lines(plants: [model.Plant], call: Str, seed: u64) {
  if not model.is_testable(plants) { return }

  var rng = random.new(seed)
  alphas: List<Alpha> = [0.05, 0.3, 0.6, 0.9]
  var rule = Rule { alpha: alphas[rng.below(alphas.size)], budget: rng.between(1, 70) }
  min_lod = if rng.chance(0.7) { 0.0 } else { rng.float() }
  batches = rng.between(1, 3)
  highest = List.filled_by(rule.budget, number => model.highest(plants, seed, number))
  scores = model.explained(plants)
  peak = model.peak(plants) else panic("it's testable")
  for confirm in [1, rng.between(1, rule.budget), rule.budget] {
    rule.confirm = confirm
    settings = "alpha={rule.alpha} budget={rule.budget} confirm={confirm} min_lod={min_lod}"
    (markers, lines, scan) = judge("{call}scan {settings}", seed, batches)
    regions = markers.map(marker => {
      score = scores[marker] else panic("a region is scored")
      (marker, ruling_alone(highest, rule, lucky => lucky.compare(score)))
    })

    whole = ruling_alone(highest, rule, lucky => lucky.compare(peak))
    expect scan.verdict() == whole.verdict and scan.tally == whole.tally
    expect lines == model_lines(regions, whole.tally.shuffles, batches * batch_size)
  }
}

test "each region is judged as the plain model judges it alone, in the turn that decides it" (
  field: u64,
  seed: u64,
) {
  set_time_limit(120s)
  plants = model.field(field)
  expect_model_lines(plants, model.call_text(plants, 1), seed)
}

test "rounding never decides a region's counts" (field: u64, seed: u64) {
  set_time_limit(120s)
  plants = model.lopsided_field(field)
  expect_model_lines(plants, model.call_text(plants, 1), seed)
}

test "means get the counts of the exact fractions, however they're written" (
  field: u64,
  spelling: model.Spelling,
  seed: u64,
) {
  set_time_limit(120s)
  plants = model.field_of_means(field)
  power = if seed % 2 == 0 { 0 } else { Int(seed / 2 % 20) - 7 }
  measured = model.trait_text(plants, mean => model.mean_text(mean, spelling, power))
  expect_model_lines(plants, model.study_text(plants, 1) + measured, seed)
}
