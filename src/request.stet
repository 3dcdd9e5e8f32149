// Reads the lines of a call. README.md describes them.
import ./decimals { Reading }
import ./fraction { Fraction }
import ./invalid { Invalid }
import ./measurements
import ./names { Name, parse_name, parse_plot, refuse_invisible }
import ./peaks { Dip }
import ./study { Study }
import ./verdict { Alpha, Budget, Probability, Rule, max_budget }
import ./plot { Plot, group_by_plot }

const bad_confirm = "confirm has to be a whole number from 1 to the budget"

// A whole call, ready to scan.
pub data Request { study: Study, measured: Trait, settings: Settings }

pub data Trait { name: Name, readings: List<Reading?> }

// Whether only the highest peak gets a verdict, or every region too.
pub type Judge = peak | regions

pub data Settings {
  seed: u64? = none,
  rule: Rule = Rule {},
  min_lod: F64 = 2.0,
  dip: Dip = 4.0,
  judge: Judge = :peak,
}

// The measured plants, grouped by plot, and the value that a measurement of 1 became.
pub data Grouped { plots: List<Plot>, unit: Fraction }

pub fn Request.grouped(self) -> Grouped {
  spec values = measurements.scaled(@measured.readings).values
  claim every plot in result.plots {
    every at, plant in plot.plants {
      @study.plot_of.get(plant) == plot.name
        and plant < values.size
        and values[plant] == plot.values[at]
    }
  }

  claim every plant, reading in @measured.readings {
    reading is none or any plot in result.plots { plot.plants.has(plant) }
  }

  scaled = measurements.scaled(@measured.readings)
  Grouped { plots: group_by_plot(@study.plot_of, scaled.values), unit: scaled.unit }
}

// The part of a call that has arrived so far.
pub type Reader { study: Study? = none, measured: Trait? = none }

pub fn Reader.new() -> Reader { Reader {} }

// Takes the call's next line, and returns the request if that line completes it.
pub fn Reader.add_line(edit self, bytes: [u8]) -> Request? uses nothing {
  // Only a trait line changes the trait, and a scan line hands it over with that line's seed and
  // `confirm`.
  claim if succeeds {
    bytes.utf8() is some(text)
      and if result is some(request) {
        has_seed_of(request.settings, without_mark(text).words().list()[1..])
          and has_confirm_of(request.settings, without_mark(text).words().list()[1..])
          and identical(some(request.measured), old @measured)
      } else {
        identical(@measured, old @measured)
          or (without_mark(text).words().list().first() == "trait"
            and is_trait_of(@measured, without_mark(text).words().list()[1..]))
      }
  }

  line = without_mark(bytes.utf8() else fail Invalid { reason: "a line has to be UTF-8" })
  if line.starts_with("#") { return none }

  words = line.words().list()
  match try words.first() {
    "plots" => @add_plots(words[1..])
    "marker" => @add_marker(words[1..])
    "trait" => @add_trait(words[1..])
    "scan" => return @finish(parse_settings(words[1..]))
    else => fail Invalid { reason: "expected plots, marker, trait or scan" }
  }

  none
}

// A spreadsheet starts a file with a byte order mark, and a call may be joined from several files.
fn without_mark(line: Str) -> Str { line.trim_prefix("\u{feff}") }

fn Reader.add_plots(edit self, words: [Str]) {
  if @study is not none { fail Invalid { reason: "the plots were already sent" } }
  @study = Study(words.map(word => parse_plot(word)))
}

fn Reader.add_marker(edit self, words: [Str]) {
  edit study = @study else fail Invalid { reason: "send the plots first" }
  [name, chromosome, place, parents] = words else {
    // A word may be missing because an invisible space joined two, so name that mistake first.
    for word in words.first_items(2) { refuse_invisible(word) }
    fail Invalid { reason: "expected marker NAME CHROMOSOME POSITION PARENTS" }
  }

  position = parse_number(place) else fail Invalid { reason: "a position has to be a number" }
  study.add_marker(parse_name(name), parse_name(chromosome), position, parents)
}

fn Reader.add_trait(edit self, words: [Str]) {
  claim if succeeds { is_trait_of(@measured, words) }

  study = @study else fail Invalid { reason: "send the plots first" }
  if @measured is not none { fail Invalid { reason: "a call has only one trait" } }
  name =
    parse_name(words.first() else fail Invalid { reason: "expected trait NAME MEASUREMENT..." })
  readings = words[1..].map(word => parse_reading(word))
  if readings.size != study.plant_count() {
    fail Invalid { reason: "got {readings.size} measurements for {study.plant_count()} plants" }
  }

  if decimals.are_too_small(readings) {
    fail Invalid {
      reason: "these measurements are too small to keep their digits, so use a smaller unit",
    }
  }

  @measured = Trait { name, readings }
}

// Each plant gets the word in its own position.
spec fn is_trait_of(kept: Trait?, words: [Str]) -> Bool {
  kept is some(measured)
    and measured.readings.size == words.size - 1
    and every plant, reading in measured.readings {
      if reading is some(number) {
        words[plant + 1].to_float() == number
      } else {
        words[plant + 1] == "NA"
      }
    }
}

fn Reader.finish(edit self, settings: Settings) -> Request {
  claim if succeeds {
    identical(result.settings, settings) and identical(some(result.measured), old @measured)
  }

  study = @study.take() else fail Invalid { reason: "send the plots first" }
  if study.markers.is_empty() { fail Invalid { reason: "send a marker before the scan" } }
  measured = @measured.take() else fail Invalid { reason: "send the trait before the scan" }
  Request { study, measured, settings }
}

fn parse_settings(words: [Str]) -> Settings {
  // A seed or a `confirm` that the caller gives is the one that's kept.
  claim if succeeds { has_seed_of(result, words) }
  claim if succeeds { has_confirm_of(result, words) }

  var settings = Settings {}, given = Set<Text>(), confirm: Budget = 1
  for at, word in words {
    invariant every done in words[..at] { done.cut('=').0 != "seed" or given.has("seed") }
    invariant every done in words[..at] {
      if done.cut('=') is ("confirm", some(value)) {
        given.has("confirm") and value.to_int() == confirm
      }
    }

    invariant confirm == 1 or any done in words[..at] { done.cut('=').0 == "confirm" }

    (name, some(value)) = word.cut('=') else fail Invalid { reason: "expected SETTING=VALUE" }
    match name {
      "seed" => settings.seed = value.to_u64()
        else fail Invalid { reason: "seed has to be a whole number from 0 to 2^64 - 1" }
      "alpha" => settings.rule.alpha = parse_alpha(value)
        else fail Invalid { reason: "alpha has to be between 0 and 1, with at most 9 places" }
      "budget" => settings.rule.budget = parse_budget(value)
        else fail Invalid { reason: "budget has to be a whole number from 1 to {max_budget}" }
      "min_lod" => settings.min_lod = parse_number(value)
        else fail Invalid { reason: "min_lod has to be a number" }
      "dip" => settings.dip = parse_dip(value)
        else fail Invalid { reason: "dip has to be a finite number, at least 1.5" }
      "judge" => settings.judge = Judge.from_name(value)
        else fail Invalid { reason: "judge has to be peak or regions" }
      "confirm" => confirm = parse_budget(value) else fail Invalid { reason: bad_confirm }
      else => fail Invalid {
        reason: "the settings are seed, alpha, budget, min_lod, dip, judge and confirm",
      }
    }

    if not given.add(name) { fail Invalid { reason: "{name} is set twice" } }
  }

  // The budget may be written after it.
  if confirm > settings.rule.budget { fail Invalid { reason: bad_confirm } }
  settings.rule.confirm = confirm
  settings
}

spec fn has_seed_of(settings: Settings, words: [Str]) -> Bool {
  every word in words {
    if word.cut('=') is ("seed", some(value)) {
      settings.seed is not none and settings.seed == value.to_u64()
    }
  }
}

// It's the caller's number, or 1 if she gave none.
spec fn has_confirm_of(settings: Settings, words: [Str]) -> Bool {
  (settings.rule.confirm == 1 or any word in words { word.cut('=').0 == "confirm" })
    and every word in words {
      if word.cut('=') is ("confirm", some(value)) { value.to_int() == settings.rule.confirm }
    }
}

fn parse_alpha(word: Str) -> Alpha? { Alpha.of(try Probability.read(word)) }

fn parse_budget(word: Str) -> Budget? { Budget.of(try word.to_int()) }

fn parse_dip(word: Str) -> Dip? { Dip.of(try parse_number(word)) }

fn parse_reading(word: Str) -> Reading? {
  claim if word == "NA" { succeeds and result is none } else { fails or result is not none }
  claim if succeeds and result is some(reading) {
    word.to_float() is some(number) and number == reading
  }

  claim if word.to_float() is some(number) and number.abs() <= 999_999_999_999_999.0 { succeeds }

  if word == "NA" { return none }
  if parse_number(word) is some(number) and Reading.of(number) is some(reading) { return reading }
  fail Invalid { reason: "a measurement has to be NA, or a number under 1e15 in size" }
}

fn parse_number(word: Str) -> F64? {
  number = try word.to_float()
  if number.is_finite() { number } else { none }
}
