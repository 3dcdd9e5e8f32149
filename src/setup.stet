// Works out all that comes before a call's first shuffle.
//
// The plots, the unit, the survey and the regions are each worked out once, here, and handed on.
// Only the markers' exact scores are worked out again, for the reason that `Survey.rescore` gives.
import ./judging { Findings }
import ./regions
import ./replies
import ./request { Grouped, Request }
import ./scan { Scan }
import ./series { Series }
import ./survey { Survey }

pub data Setup {
  opening: Text,       // the reply's first lines
  scan: Scan,          // the shuffling that's to follow them
  findings: Findings,  // what judging needs, if the caller asked for it
}

pub fn prepare(request: Request, seed: u64) -> Setup uses nothing {
  claim if succeeds {
    result.scan.is_of(series_for(request, seed), request.settings.rule)
  }

  Request { study, settings, .. } = request
  Grouped { plots, unit } = request.grouped()
  survey = Survey(study.markers, plots)
  promising = regions.promising(study.markers, survey.scored, settings.min_lod, settings.dip)
  scan = Scan(Series(study, plots, survey, seed), settings.rule)
  opening = replies.opening(request, survey, promising, seed)
  Setup { opening, scan, findings: Findings { survey, regions: promising, unit } }
}

// Calls that differ only in their settings for regions, `dip`, `min_lod` and `judge`, get the same
// scan.
pub proof fn regions_dont_matter(a: Request, b: Request, seed: u64) {
  require identical(a.study, b.study), identical(a.measured, b.measured)
  require a.settings.rule == b.settings.rule
  claim if prepare(a, seed) returns first and prepare(b, seed) returns second {
    identical(first.scan, second.scan)
  }
}

// The shuffles that a call is owed. Only claims use this.
pub fn series_for(request: Request, seed: u64) -> Series uses nothing {
  claim if succeeds { result.is_of(request.grouped().plots, seed) }

  plots = request.grouped().plots
  Series(request.study, plots, Survey(request.study.markers, plots), seed)
}
