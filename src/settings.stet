// Reads the settings on a call's scan line. README.md describes them.
import ./invalid { Invalid }
import ./numbers { parse_number }
import ./peaks { Dip }
import ./verdict { Alpha, Probability, Rule, Shuffles, max_budget }

// Whether only the highest peak gets a verdict, or every region too.
pub type Judge = peak | regions

pub data Settings {
  seed: u64? = none,
  rule: Rule = Rule {},
  min_lod: F64 = 2.0,
  dip: Dip = 4.0,
  judge: Judge = :peak,
}

const defaults = Settings {}
const bad_confirm = "confirm has to be a whole number from 1 to the budget"

// The settings that have been read so far. They come in any order, so each is valid only by itself.
data Draft {
  seed: u64? = defaults.seed,
  alpha: Alpha = defaults.rule.alpha,
  budget: Shuffles = defaults.rule.budget,
  confirm: Shuffles = defaults.rule.confirm,
  min_lod: F64 = defaults.min_lod,
  dip: Dip = defaults.dip,
  judge: Judge = defaults.judge,
}

pub fn parse_settings(words: [Str]) -> Settings {
  // A seed or a `confirm` that the caller gives is the one that's kept.
  claim if succeeds { has_seed_of(result, words) }
  claim if succeeds { has_confirm_of(result, words) }

  var draft = Draft {}, given = Set<Text>()
  for at, word in words {
    invariant every done in words[..at] { done.cut('=').0 != "seed" or given.has("seed") }
    invariant every done in words[..at] {
      if done.cut('=') is ("confirm", some(value)) {
        given.has("confirm") and value.to_int() == draft.confirm
      }
    }

    (name, some(value)) = word.cut('=') else fail Invalid { reason: "expected SETTING=VALUE" }
    draft.set(name, value)
    if not given.add(name) { fail Invalid { reason: "{name} is set twice" } }
  }

  draft.finish()
}

fn Draft.set(edit self, name: Str, value: Str) {
  match name {
    "seed" => @seed = value.to_u64()
      else fail Invalid { reason: "seed has to be a whole number from 0 to 2^64 - 1" }
    "alpha" => @alpha = parse_alpha(value)
      else fail Invalid { reason: "alpha has to be between 0 and 1, with at most 9 places" }
    "budget" => @budget = parse_shuffles(value)
      else fail Invalid { reason: "budget has to be a whole number from 1 to {max_budget}" }
    "confirm" => @confirm = parse_shuffles(value) else fail Invalid { reason: bad_confirm }
    "min_lod" => @min_lod = parse_number(value)
      else fail Invalid { reason: "min_lod has to be a number" }
    "dip" => @dip = parse_dip(value)
      else fail Invalid { reason: "dip has to be a finite number, at least 1.5" }
    "judge" => @judge = Judge.from_name(value)
      else fail Invalid { reason: "judge has to be peak or regions" }
    else => fail Invalid {
      reason: "the settings are seed, alpha, budget, min_lod, dip, judge and confirm",
    }
  }
}

// Checks the settings against each other, once they've all been read.
fn Draft.finish(self) -> Settings {
  Draft { seed, alpha, budget, confirm, min_lod, dip, judge } = self
  if confirm > budget { fail Invalid { reason: bad_confirm } }
  Settings { seed, rule: Rule { alpha, budget, confirm }, min_lod, dip, judge }
}

pub spec fn has_seed_of(settings: Settings, words: [Str]) -> Bool {
  every word in words {
    if word.cut('=') is ("seed", some(value)) {
      settings.seed is not none and settings.seed == value.to_u64()
    }
  }
}

// It's the caller's number, or 1 if she gave none.
pub spec fn has_confirm_of(settings: Settings, words: [Str]) -> Bool {
  (settings.rule.confirm == 1 or any word in words { word.cut('=').0 == "confirm" })
    and every word in words {
      if word.cut('=') is ("confirm", some(value)) { value.to_int() == settings.rule.confirm }
    }
}

fn parse_alpha(word: Str) -> Alpha? { Alpha.of(try Probability.read(word)) }

fn parse_shuffles(word: Str) -> Shuffles? { Shuffles.of(try word.to_int()) }

fn parse_dip(word: Str) -> Dip? { Dip.of(try parse_number(word)) }
