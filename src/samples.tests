// Calls and helpers that several modules' tests share.
import ./gauges { Gauges }
import ./request { Reader, Request }
import ./survey { Survey }
import ./series { Series }

pub fn parse(call: Str) -> Request {
  var reader = Reader()
  for line in call.split('\n') {
    if reader.add_line(line) is some(request) { return request }
  }

  panic("the call has no scan line")
}

// Returns the reason that the reader gives for refusing a call.
pub fn refusal(call: Str) -> Text {
  _ = parse(call) catch invalid { return invalid.reason }
  "accepted"
}

pub fn series_of(call: Str, seed: u64) -> Series {
  request = parse("{call}\nscan")
  plots = request.grouped().plots
  Series(request.study, plots, Survey(request.study.markers, plots), seed)
}

pub fn gauges_of(call: Str) -> Gauges {
  request = parse("{call}\nscan")
  Gauges(request.study, Survey(request.study.markers, request.grouped().plots))
}

// Returns a reply's line without its marker's place and LOD, its range of p, or these other fields.
pub fn brief(line: Str, others: [Str] = []) -> Text {
  hidden = ["chromosome", "position", "lod", "p_low", "p_high"]
  line.words()
    .filter(word => not hidden.has(word.cut('=').0) and not others.has(word.cut('=').0))
    .join(" ")
}
