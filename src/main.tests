// These tests run the real main on a simulated network and clock.
import tasks
import server/scenarios { checkpoint, send_sigterm, wait, write_bytes, write_bytes_until }
import ./model
import ./scenes/helpers { close_case, rulings_in, strong, verdict_in, weak }

pub fn with_server(scenario: fn()) {
  scenarios.run(main, settings: ["--listen", "127.0.0.1:8090", "--workers", "2"], scenario)
}

// Sends text on the named connection, and returns the lines that arrive before the server closes
// it.
pub fn call(connection: Str, text: [u8]) -> List<Text> {
  reply = write_bytes_until(connection, text, 30s, _ => false)
  expect reply.is_closed()
  reply.bytes().utf8_lossy().lines().map(line => "{line}")
}

test "a call may arrive in pieces" with scenarios {
  with_server(() => {
    expect write_bytes("a", "plots n n s\r\nmarker m1 1 0 A", 1s).bytes() == ""
    expect call("a", "BA\r\ntrait depth 0 1.5 NA\r\nscan seed=1\r\n")[0]
      == "started trait=depth measured=2 missing=1 markers=1 skipped=0 seed=1 alpha=0.05 budget=100000"
  })
}

test "a call reports its peak, its regions and the markers that it couldn't score" with scenarios {
  with_server(() => {
    study = "plots n n n n\nmarker m1 1 0 ABAB\nmarker m2 2 7.5 AABB\nmarker m3 2 9 AAAA"
    expect call("a", "{study}\ntrait depth 1 2 5 6\nscan seed=7 alpha=0.01 budget=50\n")[..3] == [
      "started trait=depth measured=4 missing=0 markers=2 skipped=1 seed=7 alpha=0.01 budget=50",
      "peak marker=m2 chromosome=2 position=7.5 lod=2.461",
      "region marker=m2 chromosome=2 position=7.5 lod=2.461 from=7.5 to=7.5",
    ]
    expect not call("strict", "{study}\ntrait depth 1 2 5 6\nscan min_lod=3\n")
      .any(line => line.starts_with("region"))
    expect call("b", "{study}\ntrait wilting 0 0 3 3\nscan\n")[1]
      == "peak marker=m2 chromosome=2 position=7.5 lod=Infinity"
    expect call("c", "{study}\ntrait wilting 3 3 NA 3\nscan\n")
      == ["error untestable no plot has two different measurements"]
  })
}

test "a strong trait is linked, a weak one stops early, and a small budget decides nothing"
    with scenarios {
  with_server(() => {
    expect call("a", "{strong}scan seed=1\n").last()
      == "verdict linked shuffles=242 beat=0 tied=0 p_low=0 p_high=0.049952262"
    expect call("b", "{weak}scan seed=1\n").last()
      == "verdict hopeless shuffles=3 beat=3 tied=0 p_low=0.062996052 p_high=1"
    expect call("c", "{strong}scan seed=1 budget=3\n").last()
      == "verdict undecided shuffles=3 beat=0 tied=0 p_low=0 p_high=0.937003948"
  })
}

test "a verdict on a field of real size has the plain model's counts" with scenarios {
  set_time_limit(120s)
  plants = model.real_field(0, :death)
  outcomes = model.outcomes(plants, 1, 0, 20)
  (beat, tied) = (outcomes.count(name => name == "beat"), outcomes.count(name => name == "tied"))
  expect 0 < tied < beat
  with_server(() => {
    reply = call("a", "{model.call_text(plants)}scan seed=1 alpha=0.5 budget=20\n")
    expect reply[reply.size - 1].starts_with(
      "verdict undecided shuffles=20 beat={beat} tied={tied} "
    )
  })
}

test "a call without a seed gets a fresh one, which repeats it" with scenarios {
  with_server(() => {
    first = call("a", close_case("budget=300"))
    seed = first[0].words().first_where(word => word.starts_with("seed=")) else panic("no seed")
    expect call("b", close_case("budget=300 {seed}")) == first
    expect call("c", close_case("budget=300"))[0] != first[0]
  })
}

test "calls that compete for workers each get the reply that they get alone" with scenarios {
  with_server(() => {
    calls = [
      "{strong}scan seed=1 budget=20\n",
      "{weak}scan seed=2\n",
      close_case("seed=3 budget=70"),
      close_case("seed=4 budget=70"),
      "{strong}scan seed=1 budget=20 judge=regions min_lod=0\n",
      close_case("seed=4 budget=70 judge=regions min_lod=0"),
      "{strong}scan seed=1 alpha=0.5 confirm=40\n",
      "{strong}scan seed=1 alpha=0.5 confirm=40 judge=regions min_lod=0\n",
    ]
    alone = calls.map(text => call("alone", text))
    expect simulate(only: [], () => tasks.map_index(calls.size, i => call("busy-{i}", calls[i])))
      == alone
  })
}

test "lines after the scan line change nothing" with scenarios {
  with_server(() => {
    text = close_case("seed=1 budget=70")
    expect call("a", "{text}\nscan seed=2\n") == call("b", text)
  })
}

// Its opening has 1,500 regions, which is more than the network holds for a caller.
fn long_winded_call() -> Text {
  markers = List.filled_by(1_500, number => "marker m{number} chromosome{number} 0 AABB\n")
  "plots n n n n\n{markers.join("")}trait t 1 2 5 6\nscan seed=1\n"
}

test "callers who don't read hold up nobody, and are dropped after a minute" with scenarios {
  with_server(() => {
    text = long_winded_call()
    whole = call("alone", text)
    usual = call("alone", "{strong}scan seed=1\n")

    // They outnumber the workers.
    for name in ["late", "never", "third"] { expect write_bytes(name, text, 0s).bytes() == "" }
    wait(1s)
    since = checkpoint()
    expect call("other", "{strong}scan seed=1\n") == usual
    expect checkpoint().at - since.at < 1000

    wait(30s)
    expect call("late", "") == whole
    wait(2m)
    expect not call("never", "").any(line => line.starts_with("verdict"))
  })
}

test "a caller who goes silent is told so" with scenarios {
  with_server(() => {
    _ = write_bytes("a", "plots n n\n", 1s)
    wait(50s)
    expect call("a", "") == ["error timed_out the call took too long to arrive"]
  })
}

test "a call has ten minutes to arrive, however steadily it comes" with scenarios {
  with_server(() => {
    _ = write_bytes("a", "plots n n\n", 1s)
    for number in 0..19 {
      wait(30s)
      expect write_bytes("a", "marker m{number} 1 0 AB\n", 100ms).bytes() == ""
    }

    wait(30s)
    expect call("a", "trait t 1 2\nscan\n") == ["error timed_out the call took too long to arrive"]
  })
}

test "a shutdown doesn't wait for a caller who hasn't begun" with scenarios {
  with_server(() => {
    _ = write_bytes("a", "", 1s)
    since = checkpoint()
    send_sigterm()
    expect since.exit_codes() == [0]
    expect checkpoint().at - since.at < 1000
  })
}

// The call that README.md shows, without the end of its last line.
const six_plants = """
  plots north north north south south south
  marker m1 chr1 0 AABABB
  marker m2 chr1 12.5 ABBABB
  trait root_depth 31.2 NA 38.0 24.9 30.1 29.4
  scan seed=42
  """

test "the six plants in README.md have one region, and are hopeless" with scenarios {
  with_server(() => {
    reply = call("a", "{six_plants}\n")
    expect reply[0].contains(" measured=5 missing=1 ")
    expect reply.filter(line => line.starts_with("region "))
      == ["region marker=m1 chromosome=chr1 position=0 lod=2.935 from=0 to=12.5"]
    expect reply.size == 4 and verdict_in(reply) == "verdict hopeless shuffles=116 beat=0 tied=19"
    expect rulings_in(call("b", "{six_plants} judge=regions\n")) == [
      "judged hopeless marker=m1 effect=5.68571 explained=96.6 shuffles=116 beat=0 tied=19",
      "summary shuffles=116 linked=0 hopeless=1 undecided=0",
      "verdict hopeless shuffles=116 beat=0 tied=19",
    ]
  })
}

test "the trait may come before the markers" with scenarios {
  with_server(() => {
    reply = call("a", "plots n n n n\ntrait t 1 2 5 6\nmarker m 1 0 AABB\nscan seed=1\n")
    expect reply[1] == "peak marker=m chromosome=1 position=0 lod=2.461"
    expect reply.size == 4 and verdict_in(reply) == "verdict hopeless shuffles=21 beat=0 tied=7"
  })
}
