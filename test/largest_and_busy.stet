// Tries the built server on the largest calls, on more calls than it has workers, and on a shutdown
// in the middle of them. A simulation can't show those, since its work takes no time.
// The server's path is in PROGRAM, and a free port is in PORT.
import exec
import net
import random
import settings

// Its p-value is exactly 0.1, so it goes on to the end of its budget.
const close_case =
  "plots n n n n n n\nmarker m 1 0 AAABBB\ntrait t 1 2 3 4 5 6\nscan alpha=0.1 seed=1"

const hopeless_case = "plots n n n n\nmarker m 1 0 AABB\ntrait t 1 2 1 2\nscan seed=1\n"

fn main() {
  program = Env.get("PROGRAM") else panic("PROGRAM isn't set")
  port = settings.port("PORT") else panic("PORT isn't set")
  command = exec.any_program(program, ["--listen", "127.0.0.1:{port}", "--workers", "2"])
  :started(server) = exec.start(command, exec.Start { output: :pipe, error: :inherit })
    else panic("the server didn't start")
  if Exec.stream(server, :output)?.next() is none { panic("the server didn't start") }

  expect_text(reply_to(open_call(port, close_case)), "error bad_request the call ended ")

  try_largest(port, 500, 100_000)
  try_largest(port, 5_000, 10_000)
  try_most_peaks(port)

  seeded = "{close_case} budget=500000\n"
  alone = reply_to(open_call(port, seeded))
  expect_text(alone, "\nprogress shuffles=")
  expect_text(alone, "\nverdict undecided shuffles=500000 ")

  // These calls outnumber the workers and outlast the test, and yet the others get their turns.
  crowd = List.filled_by(12, _ => open_call(port, "{close_case} budget=10000000\n"))
  expect_text(reply_to(open_call(port, hopeless_case)), "\nverdict hopeless shuffles=3 ")
  if reply_to(open_call(port, seeded)) != alone { panic("a busy server gave another reply") }

  if exec.stop(server, :term, 15s) is not :exited(0) { panic("the server didn't stop cleanly") }
  for caller in crowd {
    reply = reply_to(caller)
    expect_text(reply, "\nerror shutting_down ")
    if reply.contains("verdict") { panic("a call that was cut short got a verdict") }
  }
}

// Sends the longest names, the largest measurements and plots of every size. The last marker
// explains the whole trait.
fn try_largest(port: net.Port, plants: Size, markers: Size) {
  var rng = random.new(1)
  letters = List.filled_by(plants + markers, _ => if rng.chance(0.5) { "A" } else { "B" }).join("")
  plots = List.filled_by(plants, plant => (((8 * plant + 1).isqrt() - 1) / 2).zero_pad(64))
  var study = "plots {plots.join(" ")}\n"
  for marker in 1..=markers {
    name = marker.zero_pad(64)
    study.add("marker {name} {name} {marker} {letters[marker..marker + plants]}\n")
  }

  values = letters[markers..].replace("A", " -999999999999999").replace("B", " 999999999999999")
  reply = reply_to(open_call(port, "{study}trait t{values}\nscan seed=1 min_lod=0\n"))
  expect_text(reply, " position={markers} lod=Infinity\n")
  expect_text(reply, "\nverdict linked shuffles=242 beat=0 tied=0 ")
  if reply.count("\nregion ") != markers { panic("a region is missing") }

  // With one shuffle, every region's line comes in the same turn, which takes the most memory.
  settings = "seed=1 min_lod=0 budget=1 judge=regions"
  judged = reply_to(open_call(port, "{study}trait t{values}\nscan {settings}\n"))
  expect_text(judged, " lod=Infinity effect=2000000000000000 explained=100.0 shuffles=1 beat=0 ")
  expect_text(judged, "\nsummary shuffles=1 linked=0 hopeless=0 undecided={markers}\nverdict ")
  if judged.count("\njudged ") != markers { panic("a region wasn't judged") }

  refusal = reply_to(open_call(port, "{study}marker extra 1 0 {letters[..plants]}\n"))
  expect_text(refusal, "has at most {markers} markers")
}

// Strong and weak markers alternate along one chromosome, so that every other position is a peak.
fn try_most_peaks(port: net.Port) {
  var call = "plots{" n".repeat(20)}\n", expected = ""
  for at in 0..100_000 {
    parents = if at % 2 == 0 { "AAAAAAAAAABBBBBBBBBB" } else { "ABABABABABABABABABAB" }
    call.add("marker m{at} 1 {10 * at} {parents}\n")
    if at % 2 == 0 {
      span = "from={max(10 * at - 10, 0)} to={10 * at + 10}"
      expected.add("region marker=m{at} chromosome=1 position={10 * at} lod=11.180 {span}\n")
    }
  }

  call.add("trait t 1 2 3 4 5 6 7 8 9 10 21 22 23 24 25 26 27 28 29 30\nscan seed=1\n")
  start = Clock.monotonic()
  reply = reply_to(open_call(port, call))
  if Clock.monotonic() - start > 10s { panic("50,000 regions took too long") }
  if reply.count("\nregion ") != 50_000 or not reply.contains(expected) {
    panic("the 50,000 regions were wrong")
  }

  expect_text(reply, "\nverdict linked ")
}

fn open_call(port: net.Port, text: Str) -> net.Conn {
  caller = net.connect("127.0.0.1", port)
  caller.add(text.bytes)
  Net.shutdown(caller)  // as netcat does at the end of its input
  caller
}

fn reply_to(caller: net.Conn) -> Text {
  var reply = List<u8>()
  while caller.next() is some(chunk) { reply.extend(chunk) }
  reply.utf8_lossy()
}

fn expect_text(reply: Str, expected: Str) {
  if reply.contains(expected) { return }
  Console.print("expected {expected} in:\n{reply.last_bytes(2_000)}")
  panic("a reply was wrong")
}
