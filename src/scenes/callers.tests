// Callers who are slow, silent or many at once, and a server that shuts down.
import tasks
import server/scenarios { checkpoint, send_sigterm, wait, write_bytes }
import ../main { call, with_server }
import ./helpers { close_case, strong, weak }

with scenarios

test "a call may arrive in pieces" {
  with_server(() => {
    expect write_bytes("a", "plots n n s\r\nmarker m1 1 0 A", 1s).bytes() == ""
    expect call("a", "BA\r\ntrait depth 0 1.5 NA\r\nscan seed=1\r\n")[0]
      == "started trait=depth measured=2 missing=1 markers=1 skipped=0 seed=1 alpha=0.05 budget=100000"
  })
}

test "calls that compete for workers each get the reply that they get alone" {
  with_server(() => {
    calls = [
      "{strong}scan seed=1 budget=20\n",
      "{weak}scan seed=2\n",
      close_case("seed=3 budget=70"),
      close_case("seed=4 budget=70"),
      "{strong}scan seed=1 budget=20 judge=regions min_lod=0\n",
      close_case("seed=4 budget=70 judge=regions min_lod=0"),
      "{strong}scan seed=1 alpha=0.5 confirm=40\n",
      "{strong}scan seed=1 alpha=0.5 confirm=40 judge=regions min_lod=0\n",
    ]
    alone = calls.map(text => call("alone", text))
    expect simulate(only: [], () => tasks.map_index(calls.size, i => call("busy-{i}", calls[i])))
      == alone
  })
}

test "callers who don't read hold up nobody, and are dropped after a minute" {
  with_server(() => {
    text = long_winded_call()
    whole = call("alone", text)
    usual = call("alone", "{strong}scan seed=1\n")

    // They outnumber the workers.
    for name in ["late", "never", "third"] { expect write_bytes(name, text, 0s).bytes() == "" }
    wait(1s)
    since = checkpoint()
    expect call("other", "{strong}scan seed=1\n") == usual
    expect checkpoint().at - since.at < 1000

    wait(30s)
    expect call("late", "") == whole
    wait(2m)
    expect not call("never", "").any(line => line.starts_with("verdict"))
  })
}

test "a caller who goes silent is told so" {
  with_server(() => {
    _ = write_bytes("a", "plots n n\n", 1s)
    wait(50s)
    expect call("a", "") == ["error timed_out the call took too long to arrive"]
  })
}

test "a call has ten minutes to arrive, however steadily it comes" {
  with_server(() => {
    _ = write_bytes("a", "plots n n\n", 1s)
    for number in 0..19 {
      wait(30s)
      expect write_bytes("a", "marker m{number} 1 0 AB\n", 100ms).bytes() == ""
    }

    wait(30s)
    expect call("a", "trait t 1 2\nscan\n") == ["error timed_out the call took too long to arrive"]
  })
}

test "a shutdown doesn't wait for a caller who hasn't begun" {
  with_server(() => {
    _ = write_bytes("a", "", 1s)
    since = checkpoint()
    send_sigterm()
    expect since.exit_codes() == [0]
    expect checkpoint().at - since.at < 1000
  })
}

// Its opening has 1,500 regions, which is more than the network holds for a caller.
fn long_winded_call() -> Text {
  markers = List.filled_by(1_500, number => "marker m{number} chromosome{number} 0 AABB\n")
  "plots n n n n\n{markers.join("")}trait t 1 2 5 6\nscan seed=1\n"
}
