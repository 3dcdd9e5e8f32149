// Works out all that comes before a call's first shuffle.
import ./regions
import ./replies
import ./request { Request }
import ./scan { Scan }
import ./score { Scorer }
import ./survey { Survey }
import ./trial { Trial }

// Returns the reply's opening lines, and the scan that's to follow them.
pub fn prepare(request: Request, seed: u64) -> (Text, Scan) uses nothing {
  claim if succeeds {
    result.1.is_of(trial_for(request, seed), request.settings.rule)
  }

  Request { study, settings, .. } = request
  plots = request.plots()
  survey = Survey(study.markers, Scorer(plots))
  promising = regions.promising(study.markers, survey.scored, settings.min_lod, settings.dip)
  scan = Scan(Trial(study, plots, survey, seed), settings.rule)
  (replies.opening(request, survey, promising, seed), scan)
}

// The shuffles that a call is owed. Only claims use this.
pub fn trial_for(request: Request, seed: u64) -> Trial uses nothing {
  claim if succeeds { result.is_of(request.plots(), seed) }

  Trial(
    request.study,
    request.plots(),
    Survey(request.study.markers, Scorer(request.plots())),
    seed,
  )
}
