// These tests run the real main on a simulated network and clock.
import tasks
import server/scenarios { checkpoint, send_sigterm, wait, write_bytes, write_bytes_until }
import ./model
import ./samples { brief }
import ./scenes/helpers { close_case, row, rulings_in, scan_row, strong, verdict_in, weak }

pub fn with_server(scenario: fn()) {
  scenarios.run(main, settings: ["--listen", "127.0.0.1:8090", "--workers", "2"], scenario)
}

// Sends text on the named connection, and returns the lines that arrive before the server closes
// it.
pub fn call(connection: Str, text: [u8]) -> List<Text> {
  reply = write_bytes_until(connection, text, 30s, _ => false)
  expect reply.is_closed()
  reply.bytes().utf8_lossy().lines().map(line => "{line}")
}

test "a call may arrive in pieces" with scenarios {
  with_server(() => {
    expect write_bytes("a", "plots n n s\r\nmarker m1 1 0 A", 1s).bytes() == ""
    expect call("a", "BA\r\ntrait depth 0 1.5 NA\r\nscan seed=1\r\n")[0]
      == "started trait=depth measured=2 missing=1 markers=1 skipped=0 seed=1 alpha=0.05 budget=100000"
  })
}

test "a call reports its peak, its regions and the markers that it couldn't score" with scenarios {
  with_server(() => {
    study = "plots n n n n\nmarker m1 1 0 ABAB\nmarker m2 2 7.5 AABB\nmarker m3 2 9 AAAA"
    expect call("a", "{study}\ntrait depth 1 2 5 6\nscan seed=7 alpha=0.01 budget=50\n")[..3] == [
      "started trait=depth measured=4 missing=0 markers=2 skipped=1 seed=7 alpha=0.01 budget=50",
      "peak marker=m2 chromosome=2 position=7.5 lod=2.461",
      "region marker=m2 chromosome=2 position=7.5 lod=2.461 from=7.5 to=7.5",
    ]
    expect not call("strict", "{study}\ntrait depth 1 2 5 6\nscan min_lod=3\n")
      .any(line => line.starts_with("region"))
    expect call("b", "{study}\ntrait wilting 0 0 3 3\nscan\n")[1]
      == "peak marker=m2 chromosome=2 position=7.5 lod=Infinity"
    expect call("c", "{study}\ntrait wilting 3 3 NA 3\nscan\n")
      == ["error untestable no plot has two different measurements"]
  })
}

test "a strong trait is linked, a weak one stops early, and a small budget decides nothing"
    with scenarios {
  with_server(() => {
    expect call("a", "{strong}scan seed=1\n").last()
      == "verdict linked shuffles=242 beat=0 tied=0 p_low=0 p_high=0.049952262"
    expect call("b", "{weak}scan seed=1\n").last()
      == "verdict hopeless shuffles=3 beat=3 tied=0 p_low=0.062996052 p_high=1"
    expect call("c", "{strong}scan seed=1 budget=3\n").last()
      == "verdict undecided shuffles=3 beat=0 tied=0 p_low=0 p_high=0.937003948"
  })
}

test "a verdict on a field of real size has the plain model's counts" with scenarios {
  set_time_limit(120s)
  plants = model.real_field(0, :death)
  outcomes = model.outcomes(plants, 1, 0, 20)
  (beat, tied) = (outcomes.count(name => name == "beat"), outcomes.count(name => name == "tied"))
  expect 0 < tied < beat
  with_server(() => {
    reply = call("a", "{model.call_text(plants)}scan seed=1 alpha=0.5 budget=20\n")
    expect reply[reply.size - 1].starts_with(
      "verdict undecided shuffles=20 beat={beat} tied={tied} "
    )
  })
}

test "a call without a seed gets a fresh one, which repeats it" with scenarios {
  with_server(() => {
    first = call("a", close_case("budget=300"))
    seed = first[0].words().first_where(word => word.starts_with("seed=")) else panic("no seed")
    expect call("b", close_case("budget=300 {seed}")) == first
    expect call("c", close_case("budget=300"))[0] != first[0]
  })
}

test "calls that compete for workers each get the reply that they get alone" with scenarios {
  with_server(() => {
    calls = [
      "{strong}scan seed=1 budget=20\n",
      "{weak}scan seed=2\n",
      close_case("seed=3 budget=70"),
      close_case("seed=4 budget=70"),
      "{strong}scan seed=1 budget=20 judge=regions min_lod=0\n",
      close_case("seed=4 budget=70 judge=regions min_lod=0"),
      "{strong}scan seed=1 alpha=0.5 confirm=40\n",
      "{strong}scan seed=1 alpha=0.5 confirm=40 judge=regions min_lod=0\n",
    ]
    alone = calls.map(text => call("alone", text))
    expect simulate(only: [], () => tasks.map_index(calls.size, i => call("busy-{i}", calls[i])))
      == alone
  })
}

test "lines after the scan line change nothing" with scenarios {
  with_server(() => {
    text = close_case("seed=1 budget=70")
    expect call("a", "{text}\nscan seed=2\n") == call("b", text)
  })
}

// Its opening has 1,500 regions, which is more than the network holds for a caller.
fn long_winded_call() -> Text {
  markers = List.filled_by(1_500, number => "marker m{number} chromosome{number} 0 AABB\n")
  "plots n n n n\n{markers.join("")}trait t 1 2 5 6\nscan seed=1\n"
}

test "callers who don't read hold up nobody, and are dropped after a minute" with scenarios {
  with_server(() => {
    text = long_winded_call()
    whole = call("alone", text)
    usual = call("alone", "{strong}scan seed=1\n")

    // They outnumber the workers.
    for name in ["late", "never", "third"] { expect write_bytes(name, text, 0s).bytes() == "" }
    wait(1s)
    since = checkpoint()
    expect call("other", "{strong}scan seed=1\n") == usual
    expect checkpoint().at - since.at < 1000

    wait(30s)
    expect call("late", "") == whole
    wait(2m)
    expect not call("never", "").any(line => line.starts_with("verdict"))
  })
}

test "a bad line ends the call, and is named" with scenarios {
  with_server(() => {
    expect call("a", "plots n n s\n\nmarker m1 1 0 AB\nscan\n")
      == ["error bad_request line 3: got 2 parents for 3 plants"]
  })
}

test "an overlong line is refused" with scenarios {
  with_server(() => {
    expect call("a", "plots {"n ".repeat(262_142)}\n")
      == ["error bad_request a line has at most 524288 bytes"]
  })
}

test "a caller who goes silent is told so" with scenarios {
  with_server(() => {
    _ = write_bytes("a", "plots n n\n", 1s)
    wait(50s)
    expect call("a", "") == ["error timed_out the call took too long to arrive"]
  })
}

test "a call has ten minutes to arrive, however steadily it comes" with scenarios {
  with_server(() => {
    _ = write_bytes("a", "plots n n\n", 1s)
    for number in 0..19 {
      wait(30s)
      expect write_bytes("a", "marker m{number} 1 0 AB\n", 100ms).bytes() == ""
    }

    wait(30s)
    expect call("a", "trait t 1 2\nscan\n") == ["error timed_out the call took too long to arrive"]
  })
}

test "a shutdown doesn't wait for a caller who hasn't begun" with scenarios {
  with_server(() => {
    _ = write_bytes("a", "", 1s)
    since = checkpoint()
    send_sigterm()
    expect since.exit_codes() == [0]
    expect checkpoint().at - since.at < 1000
  })
}

test "a bad dip, judge or confirm is a bad request that names it" with scenarios {
  with_server(() => {
    expect_refused("dip", ["dip=1.4", "dip=deep", "dip=Infinity", "dip=4 dip=4"])
    expect_refused("judge", ["judge=all", "judge=", "judge=Regions", "judge=peak judge=peak"])
    expect_refused("confirm", ["confirm=0", "confirm=1.5", "confirm=", "confirm=5 confirm=5"])
    expect_refused("confirm", [
      "confirm=100001",
      "confirm=301 budget=300",
      "budget=300 confirm=301",
    ])
  })
}

fn expect_refused(name: Str, choices: [Str]) {
  for settings in choices {
    [line] = scan_row(row("S"), settings) else panic("a refusal is one line")
    expect line.starts_with("error bad_request line 4: {name} ")
  }
}

// Returns these totals' means, each as the shortest decimal that gives the nearest float.
fn means_in_full(totals: [Int], count: Int, exponent: Str = "") -> Text {
  totals.map(total => "{F64(total) / F64(count)}{exponent}").join(" ")
}

// Returns the `verdict` line's counts for a trait in one plot, with one marker.
fn verdict_on(parents: Str, measured: Str) -> Text {
  study = "plots{" p".repeat(parents.size)}\nmarker m 1 0 {parents}"
  verdict_in(call("a", "{study}\ntrait t {measured}\nscan seed=1\n"))
}

test "means of three scores get the verdict of their totals" with scenarios {
  with_server(() => {
    totals = [0, 1, 1, 1, 3, 2, 2, 2, 3, 4]
    to_15_digits = "0 0.333333333333333 0.333333333333333 0.333333333333333 1 0.666666666666667 "
      + "0.666666666666667 0.666666666666667 1 1.33333333333333"
    for measured in [
      means_in_full(totals, 1),
      means_in_full(totals, 3),
      means_in_full(totals, 3, "e1"),
      to_15_digits,
    ] {
      expect verdict_on("AAAAABBBBB", measured) == "verdict hopeless shuffles=587 beat=12 tied=45"
    }
  })
}

test "means of seven scores keep their ties, wherever the decimal point is" with scenarios {
  with_server(() => {
    expect verdict_on("AAABBB", means_in_full([2, 2, 2, 0, 4, 4], 7, each("", "e1")))
      == "verdict hopeless shuffles=3 beat=2 tied=1"
  })
}

test "means keep their ties if they have 15 digits, and lose them if they're cut" with scenarios {
  with_server(() => {
    totals = [3, 4, 4, 4, 4, 6, 5, 5, 5, 5, 6, 6]
    to_places =
      [14, 13, 2].map(places => totals.map(it => (F64(it) / 3.0).to_fixed(places)).join(" "))
    for measured in [means_in_full(totals, 3), to_places[0]] {
      expect verdict_on("AAAAAABBBBBB", measured)
        == "verdict hopeless shuffles=2825 beat=26 tied=174"
    }

    for measured in to_places[1..] {
      expect verdict_on("AAAAAABBBBBB", measured) == "verdict linked shuffles=300 beat=0 tied=1"
    }
  })
}

test "a region of means gets the counts of the exact fractions" with scenarios {
  set_time_limit(120s)
  totals: List<Int> = [11, 10, 15, 7, 8, 22, 6, 12, 9, 9, 11, 7, 24, 15, 11, 18, 7, 20, 3, 13]
    + [25, 26, 7, 11, 8, 26, 20, 15, 16, 22, 20, 27, 7, 14, 20, 18, 13, 10, 6, 15]
  text = """
    plots{" p".repeat(40)}
    marker a 1 0 AAAAAAAAAAAAAAAAAAAABBBBBBBBBBBBBBBBBBBB
    marker b 1 10 AAAAAAAAAABAAAAAABAAABBBBBBBBBBBBBBBBBAB
    trait t {means_in_full(totals, 3)}
    scan seed=1 min_lod=0 judge=regions

    """
  with_server(() => {
    expect rulings_in(call("a", text)).filter(line => not line.starts_with("progress ")) == [
      "judged hopeless marker=a effect=1.46667 explained=11.5 shuffles=29769 beat=1472 tied=209",
      "summary shuffles=29769 linked=0 hopeless=1 undecided=0",
      "verdict hopeless shuffles=29769 beat=1472 tied=209",
    ]
  })
}

// Half of the plants have this plot. The marker looks linked only if they really did share one.
fn scan_with_plot(name: Str) -> List<Text> {
  rest = "marker m 1 0 AABBAABBAAAABBBB\ntrait t 1 4 2 3 11 14 12 13 1 2 3 4 11 12 13 14"
  call("a", "plots n n n n s s s s{" {name}".repeat(8)}\n{rest}\nscan seed=1\n")
}

test "a plot that's marked as missing is refused, and one with a name like it isn't"
    with scenarios {
  with_server(() => {
    for name in ["nan", "N/A", "NULL", `"NA"`, "'nan'", `""`, "."] {
      expect scan_with_plot(name) == ["error bad_request line 1: a plant's plot can't be {name}"]
    }

    for name in ["nanjing", "NA1", "0", "süd", "北"] {
      [_, _, verdict] = scan_with_plot(name) else panic("only a verdict follows the peak")
      expect brief(verdict) == "verdict linked shuffles=756 beat=8 tied=5"
    }
  })
}

test "an invisible character can't make a new plot" with scenarios {
  with_server(() => {
    rest = "p p p p p p p\nmarker m 1 0 AAAABBBB\ntrait t 9 2 3 4 5 6 7 8\nscan seed=1\n"
    expect call("a", "plots p {rest}")[1] == "peak marker=m chromosome=1 position=0 lod=0.367"
    for (hidden, code) in [("\u{a0}", "U+00A0"), ("\u{200b}", "U+200B")] {
      expect call("a", "plots p{hidden} {rest}")
        == ["error bad_request line 1: a name can't hold the invisible character {code}"]
    }
  })
}

// The call that README.md shows, without the end of its last line.
const six_plants = """
  plots north north north south south south
  marker m1 chr1 0 AABABB
  marker m2 chr1 12.5 ABBABB
  trait root_depth 31.2 NA 38.0 24.9 30.1 29.4
  scan seed=42
  """

test "the six plants in README.md have one region, and are hopeless" with scenarios {
  with_server(() => {
    reply = call("a", "{six_plants}\n")
    expect reply[0].contains(" measured=5 missing=1 ")
    expect reply.filter(line => line.starts_with("region "))
      == ["region marker=m1 chromosome=chr1 position=0 lod=2.935 from=0 to=12.5"]
    expect reply.size == 4 and verdict_in(reply) == "verdict hopeless shuffles=116 beat=0 tied=19"
    expect rulings_in(call("b", "{six_plants} judge=regions\n")) == [
      "judged hopeless marker=m1 effect=5.68571 explained=96.6 shuffles=116 beat=0 tied=19",
      "summary shuffles=116 linked=0 hopeless=1 undecided=0",
      "verdict hopeless shuffles=116 beat=0 tied=19",
    ]
  })
}

test "means are exact across plots and gaps, unless any one measurement isn't a mean"
    with scenarios {
  with_server(() => {
    (plot, parent, measured, counts) = each(
      ("", "", "", "shuffles=112 beat=7 tied=11"),
      ("e", "A", "0.09090909090909091", "shuffles=179 beat=10 tied=15"),
    )
    text = """
      plots n n n n n s s s s {plot}
      marker m 1 0 AAABBAABB{parent}
      trait t 0.6666666666666666 1 NA 0.3333333333333333 0 1 1.3333333333333333 0 1.3333333333333333 {measured}
      scan seed=1 min_lod=0 judge=regions

      """
    [_, _, _, judged, _, verdict] = call("a", text) else panic("there's one region")
    marker = "marker=m chromosome=1 position=0 lod=0.749 effect=-0.583333 explained=38.9"
    expect judged.starts_with("judged hopeless {marker} {counts} ")
    expect verdict.starts_with("verdict hopeless {counts} ")
  })
}

test "the trait may come before the markers" with scenarios {
  with_server(() => {
    reply = call("a", "plots n n n n\ntrait t 1 2 5 6\nmarker m 1 0 AABB\nscan seed=1\n")
    expect reply[1] == "peak marker=m chromosome=1 position=0 lod=2.461"
    expect reply.size == 4 and verdict_in(reply) == "verdict hopeless shuffles=21 beat=0 tied=7"
  })
}

test "one huge measurement rounds the others, even from another plot" with scenarios {
  with_server(() => {
    study = "plots a a a a b\nmarker m 1 0 AABBA"
    reply = call("a", "{study}\ntrait t 0.1 0.2 0.6 0.9 1e14\nscan seed=1\n")
    expect reply[1] == "peak marker=m chromosome=1 position=0 lod=Infinity"
    expect reply.size == 4 and verdict_in(reply) == "verdict hopeless shuffles=21 beat=0 tied=7"
  })
}

test "a line with several mistakes is always told of the same one" with scenarios {
  with_server(() => {
    for (line, reason) in [
      ("scan budget=5 budget=x", "budget has to be a whole number from 1 to 10000000"),
      ("scan confirm=9 budget=5 dip=1", "dip has to be a finite number, at least 1.5"),
      ("marker m\u{200b} 1 x AABB", "a position has to be a number"),
      ("trait t\u{200b} 1 x", "a name can't hold the invisible character U+200B"),
    ] {
      expect call("a", "plots n n n n\n{line}\n") == ["error bad_request line 2: {reason}"]
    }
  })
}

test "an untestable trait gets only its error, even if its regions were to be judged"
    with scenarios {
  with_server(() => {
    study = "plots n n s s\nmarker m 1 0 AABB"
    expect call("a", "{study}\ntrait t 1 2 3 4\nscan judge=regions\n")
      == ["error untestable no marker differs among the measured plants of any plot"]
    expect call("b", "{study}\ntrait t 1 1 3 3\nscan judge=regions\n")
      == ["error untestable no plot has two different measurements"]
  })
}

test "even a comment has to be UTF-8" with scenarios {
  with_server(() => {
    expect call("a", concat(["plots n n\n# caf", [0xe9], "\n"]))
      == ["error bad_request line 2: a line has to be UTF-8"]
  })
}
