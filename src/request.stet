// Reads the lines of a call. README.md describes them.
import ./study { Invalid, Study }

const max_name_size = 64

// A whole call, ready to scan.
pub data Request { study: Study }

// The part of a call that has arrived so far.
pub type Reader { study: Study? = none }

pub fn Reader.new() -> Reader { Reader {} }

// Takes the call's next line, and returns the request if that line completes it.
pub fn Reader.add_line(edit self, bytes: [u8]) -> Request? {
  line = bytes.utf8() else fail Invalid { reason: "a line has to be UTF-8" }
  if line.starts_with("#") { return none }

  words = line.words().list()
  match try words.first() {
    "plots" => @add_plots(words[1..])
    "marker" => @add_marker(words[1..])
    "scan" => return @finish()
    else => fail Invalid { reason: "expected plots, marker or scan" }
  }

  none
}

fn Reader.add_plots(edit self, words: [Str]) {
  if @study is not none { fail Invalid { reason: "the plots were already sent" } }

  // Otherwise all the plants whose plot is unknown would be shuffled as if they shared one.
  if words.has("NA") { fail Invalid { reason: "a plant's plot can't be NA" } }
  @study = Study(words.map(word => parse_name(word)))
}

fn Reader.add_marker(edit self, words: [Str]) {
  edit study = @study else fail Invalid { reason: "send the plots first" }
  [name, chromosome, place, parents] = words
    else fail Invalid { reason: "expected marker NAME CHROMOSOME POSITION PARENTS" }
  position = parse_number(place) else fail Invalid { reason: "a position has to be a number" }
  study.add_marker(parse_name(name), parse_name(chromosome), position, parents)
}

fn Reader.finish(edit self) -> Request {
  study = @study.take() else fail Invalid { reason: "send the plots first" }
  if study.markers.is_empty() { fail Invalid { reason: "send a marker before the scan" } }
  Request { study }
}

// Names come back in the replies, so they mustn't hold anything that could pass for a line break.
fn parse_name(word: Str) -> Text {
  if word.size > max_name_size or word.chars.any(char => char.is_unsafe_to_print()) {
    fail Invalid { reason: "a name has to be printable, and at most {max_name_size} bytes" }
  }

  word
}

fn parse_number(word: Str) -> F64? {
  number = try word.to_float()
  if number.is_finite() { number } else { none }
}
