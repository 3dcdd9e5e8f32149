// Handles one connection, which carries one call.
import cores
import net
import tasks
import server/listener { Connection }
import server/slots
import ./judging { Judging }
import ./replies
import ./request { Reader, Request }
import ./scan { Scan }
import ./setup { Setup, prepare }
import ./survey { Untestable }

const max_line_size = 512 << 10  // enough for the longest plot name for every plant
const fresh_seeds = 1 << 48      // small enough that a spreadsheet or R won't round one

// How many turns may run at once.
pub type Workers = Int where 1 <= it <= 256

pub const options: listener.Options = listener.Options {
  shutdown_timeout: 10s,
  request_read_timeout: 10m,
  files_per_connection: 0,
  memory_per_connection: 64 << 20,
  limits: tasks.Limits { cpu: :per_slice(60s), memory: 256 << 20 },
}

pub fn handle_connection(edit connection: Connection, workers: Workers) {
  claim before run_to_verdict(_, _, scan, _) { is_callers_own(scan) }
  claim run_to_verdict.calls.size <= 1
  claim never uses replies.closing except [run_to_verdict]
  claim never uses slots.Slots except [run_on_worker]

  OpenCall { scan, judging } = open_call(edit connection, workers) else return
  run_to_verdict(edit connection, workers, scan, judging)
}

// The scan was made from the call that this connection sent, with its seed if it gave one.
spec fn is_callers_own(scan: Scan) -> Bool {
  any read_request(_) returned some(request) {
    any prepare(given, seed) returned prepared {
      identical(given, request)
        and (request.settings.seed is none or request.settings.seed == seed)
        and identical(prepared.scan, scan)
    }
  }
}

// A call that's ready for its first shuffle. It has a judging if its regions are to be judged.
data OpenCall { scan: Scan, judging: Judging? }

// Reads a call and sends its scores. Returns none if the call was refused.
fn open_call(edit connection: Connection, workers: Workers) -> OpenCall? {
  claim if succeeds and result is some(opened) { is_callers_own(opened.scan) }

  request = try read_request(edit connection)
  seed = request.settings.seed else u64(Random.below(fresh_seeds))
  Setup { opening, scan, findings } = take_turn(
    edit connection,
    workers,
    () => prepare(request, seed),
  ) catch Untestable(untestable) {
    connection.send(replies.error("untestable", untestable.reason))
    return none
  }

  connection.send(opening)
  if request.settings.judge is :peak { return OpenCall { scan, judging: none } }

  // For the largest calls, this is as much work again, so the others get to go first.
  judging = take_turn(edit connection, workers, () => Judging(request, findings))
  OpenCall { scan, judging }
}

fn run_to_verdict(edit connection: Connection, workers: Workers, start: Scan, judging: Judging?) {
  // The verdict and its counts follow from the scan alone, however long each turn had to wait.
  claim before replies.closing(verdict, tally) { start.ends_with(verdict, tally) }
  claim before replies.closing(verdict, tally) {
    verdict is not :linked or tally.shuffles >= start.rule.confirm
  }

  claim if succeeds {
    any replies.closing(_, _) returned line {
      last Connection.send(_, bytes) returned _ and bytes == line
    }
  }

  scan = if judging is some(regions) {
    judge_regions(edit connection, workers, start, regions)
  } else {
    judge_peak(edit connection, workers, start)
  }

  verdict = scan.verdict() else panic("the turns go on until there's a verdict")
  connection.send(replies.closing(verdict, scan.tally))
}

// Takes turns until the trait is decided.
fn judge_peak(edit connection: Connection, workers: Workers, start: Scan) -> Scan {
  claim if succeeds { result.continues(start) and result.verdict() is not none }

  var scan = start
  loop {
    invariant scan.continues(start)

    scan = take_turn(edit connection, workers, () => scan.after_turn())
    if scan.verdict() is not none { return scan }
    connection.send(replies.progress(scan.tally))
  }
}

// Takes turns until the trait and every region are decided.
fn judge_regions(
  edit connection: Connection,
  workers: Workers,
  start: Scan,
  regions: Judging,
) -> Scan {
  claim if succeeds { result.continues(start) and result.verdict() is not none }

  var scan = start, judging = regions
  loop {
    invariant scan.continues(start)

    turn =
      take_turn(edit connection, workers, () => judging.take_turn(scan, scan.batches_per_turn()))
    prove turn.scan.continues(scan)
    connection.send(turn.lines)
    (scan, judging) = (turn.scan, turn.judging)
    if judging.is_finished(scan) { return scan }
  }
}

// Sends the reply so far, and then has a worker run `work`.
fn take_turn<R: Copy + Owned, E: Copy>(
  edit connection: Connection,
  workers: Workers,
  work: pure fn() -> R fails E,
) -> R {
  claim if succeeds { work() returns done and identical(result, done) }

  connection.flush()
  if run_on_worker(workers, work) is some(done) { return done }

  connection.mark_idle()  // Every line so far is whole, so the caller can still be told why.
  fail listener.EndReason.draining
}

// Waits behind the other open calls for a free worker, and runs `work` on another thread. Returns
// none if the server is stopping.
fn run_on_worker<R: Copy + Owned, E: Copy>(workers: Workers, work: pure fn() -> R fails E) -> R? {
  claim if succeeds and result is some(given) { work() returns done and identical(given, done) }

  // A call never holds a worker while it talks to its caller, so a slow one can't hold up the rest.
  claim never uses network

  try slots.run_when_free(
    "workers",
    () => if listener.is_draining() { none } else { workers },
    forever,
    () => cores.compute(work),
  )
}

// Returns none if a line was bad, once the caller has been told why.
fn read_request(edit connection: Connection) -> Request? {
  // The reader gets each line just as it arrived, and its request is passed on as it is.
  claim before Reader.add_line(_, bytes) {
    last Connection.read_line returned line and bytes == line
  }

  claim if succeeds and result is some(whole) {
    last Reader.add_line returned some(parsed) and identical(parsed, whole)
  }

  connection.mark_idle()  // A shutdown doesn't wait for a caller who hasn't begun.
  var reader = Reader(), line_number = 0
  loop {
    line = connection.read_line(max_line_size)
    line_number += 1
    request = reader.add_line(line) catch invalid {
      connection.send(replies.error("bad_request", "line {line_number}: {invalid.reason}"))
      return none
    }

    if request is not none { return request }
  }
}

pub fn send_goodbye(socket: net.Conn, reason: listener.EndReason) {
  goodbye = match reason {
    :full => replies.error("full", "the server has no room for another call")
    :draining => replies.error("shutting_down", "the server is stopping")
    :idle => replies.error("timed_out", "the call took too long to arrive")
    :too_long => replies.error("bad_request", "a line has at most {max_line_size} bytes")
    :closed => replies.error("bad_request", "the call ended without a whole scan line")
    :stopped(_) | :aborted => return
  }

  _ = Net.write(socket, goodbye)
}
