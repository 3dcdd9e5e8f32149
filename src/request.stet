// Reads the lines of a call. README.md describes them.
import ./decimals { Reading }
import ./fraction { Fraction }
import ./invalid { Invalid }
import ./measurements
import ./names { Name, parse_name, parse_plot, refuse_invisible }
import ./numbers { parse_number, parse_reading }
import ./plot { Plot, group_by_plot }
import ./settings { Settings, has_confirm_of, has_seed_of, parse_settings }
import ./study { Study }

// A whole call, ready to scan.
pub data Request { study: Study, measured: Trait, settings: Settings }

pub data Trait { name: Name, readings: List<Reading?> }

// The measured plants, grouped by plot, and the value that a measurement of 1 became.
pub data Grouped { plots: List<Plot>, unit: Fraction }

pub fn Request.grouped(self) -> Grouped {
  spec values = measurements.scaled(@measured.readings).values
  claim every plot in result.plots {
    every at, plant in plot.plants {
      @study.plot_of.get(plant) == plot.name
        and plant < values.size
        and values[plant] == plot.values[at]
    }
  }

  claim every plant, reading in @measured.readings {
    reading is none or any plot in result.plots { plot.plants.has(plant) }
  }

  scaled = measurements.scaled(@measured.readings)
  Grouped { plots: group_by_plot(@study.plot_of, scaled.values), unit: scaled.unit }
}

// The part of a call that has arrived so far.
pub type Reader { study: Study? = none, measured: Trait? = none }

pub fn Reader.new() -> Reader { Reader {} }

// Takes the call's next line, and returns the request if that line completes it.
pub fn Reader.add_line(edit self, bytes: [u8]) -> Request? uses nothing {
  claim if succeeds {
    bytes.utf8() is some(text)
      and follows_line(without_mark(text).words().list(), old @measured, @measured, result)
  }

  line = without_mark(bytes.utf8() else fail Invalid { reason: "a line has to be UTF-8" })
  if line.starts_with("#") { return none }

  words = line.words().list()
  match try words.first() {
    "plots" => @add_plots(words[1..])
    "marker" => @add_marker(words[1..])
    "trait" => @add_trait(words[1..])
    "scan" => return @finish(parse_settings(words[1..]))
    else => fail Invalid { reason: "expected plots, marker, trait or scan" }
  }

  none
}

// Only a trait line changes the trait, and a scan line hands it over with that line's seed and
// `confirm`.
spec fn follows_line(words: [Str], before: Trait?, after: Trait?, finished: Request?) -> Bool {
  if finished is some(request) {
    has_seed_of(request.settings, words[1..])
      and has_confirm_of(request.settings, words[1..])
      and identical(some(request.measured), before)
  } else {
    identical(after, before) or (words.first() == "trait" and is_trait_of(after, words[1..]))
  }
}

// A spreadsheet starts a file with a byte order mark, and a call may be joined from several files.
fn without_mark(line: Str) -> Str { line.trim_prefix("\u{feff}") }

fn Reader.add_plots(edit self, words: [Str]) {
  if @study is not none { fail Invalid { reason: "the plots were already sent" } }
  @study = Study(words.map(word => parse_plot(word)))
}

fn Reader.add_marker(edit self, words: [Str]) {
  edit study = @study else fail Invalid { reason: "send the plots first" }
  [name, chromosome, place, parents] = words else {
    // A word may be missing because an invisible space joined two, so name that mistake first.
    for word in words.first_items(2) { refuse_invisible(word) }
    fail Invalid { reason: "expected marker NAME CHROMOSOME POSITION PARENTS" }
  }

  position = parse_number(place) else fail Invalid { reason: "a position has to be a number" }
  study.add_marker(parse_name(name), parse_name(chromosome), position, parents)
}

fn Reader.add_trait(edit self, words: [Str]) {
  claim if succeeds { is_trait_of(@measured, words) }

  study = @study else fail Invalid { reason: "send the plots first" }
  if @measured is not none { fail Invalid { reason: "a call has only one trait" } }
  name =
    parse_name(words.first() else fail Invalid { reason: "expected trait NAME MEASUREMENT..." })
  readings = words[1..].map(word => parse_reading(word))
  if readings.size != study.plant_count() {
    fail Invalid { reason: "got {readings.size} measurements for {study.plant_count()} plants" }
  }

  if decimals.are_too_small(readings) {
    fail Invalid {
      reason: "these measurements are too small to keep their digits, so use a smaller unit",
    }
  }

  @measured = Trait { name, readings }
}

// Each plant gets the word in its own position.
spec fn is_trait_of(kept: Trait?, words: [Str]) -> Bool {
  kept is some(measured)
    and measured.readings.size == words.size - 1
    and every plant, reading in measured.readings {
      if reading is some(number) {
        words[plant + 1].to_float() == number
      } else {
        words[plant + 1] == "NA"
      }
    }
}

fn Reader.finish(edit self, settings: Settings) -> Request {
  claim if succeeds {
    identical(result.settings, settings) and identical(some(result.measured), old @measured)
  }

  study = @study.take() else fail Invalid { reason: "send the plots first" }
  if study.markers.is_empty() { fail Invalid { reason: "send a marker before the scan" } }
  measured = @measured.take() else fail Invalid { reason: "send the trait before the scan" }
  Request { study, measured, settings }
}
