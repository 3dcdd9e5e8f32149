// Calls and helpers that several modules' tests share.
import ./request { Reader, Request }

pub fn parse(call: Str) -> Request {
  var reader = Reader()
  for line in call.lines() {
    if reader.add_line(line) is some(request) { return request }
  }

  panic("the call has no scan line")
}
