// Calls that get an error for what they hold, in place of a verdict.
import server/scenarios
import ../main { call, with_server }
import ../samples { brief }
import ./helpers { row, scan_row }

with scenarios

test "a bad line ends the call, and is named" {
  with_server(() => {
    expect call("a", "plots n n s\n\nmarker m1 1 0 AB\nscan\n")
      == ["error bad_request line 3: got 2 parents for 3 plants"]
  })
}

test "an overlong line is refused" {
  with_server(() => {
    expect call("a", "plots {"n ".repeat(262_142)}\n")
      == ["error bad_request a line has at most 524288 bytes"]
  })
}

test "even a comment has to be UTF-8" {
  with_server(() => {
    expect call("a", concat(["plots n n\n# caf", [0xe9], "\n"]))
      == ["error bad_request line 2: a line has to be UTF-8"]
  })
}

test "a line with several mistakes is always told of the same one" {
  with_server(() => {
    for (line, reason) in [
      ("scan budget=5 budget=x", "budget has to be a whole number from 1 to 10000000"),
      ("scan confirm=9 budget=5 dip=1", "dip has to be a finite number, at least 1.5"),
      ("marker m\u{200b} 1 x AABB", "a position has to be a number"),
      ("trait t\u{200b} 1 x", "a name can't hold the invisible character U+200B"),
    ] {
      expect call("a", "plots n n n n\n{line}\n") == ["error bad_request line 2: {reason}"]
    }
  })
}

test "a bad dip, judge or confirm is a bad request that names it" {
  with_server(() => {
    expect_refused("dip", ["dip=1.4", "dip=deep", "dip=Infinity", "dip=4 dip=4"])
    expect_refused("judge", ["judge=all", "judge=", "judge=Regions", "judge=peak judge=peak"])
    expect_refused("confirm", ["confirm=0", "confirm=1.5", "confirm=", "confirm=5 confirm=5"])
    expect_refused("confirm", [
      "confirm=100001",
      "confirm=301 budget=300",
      "budget=300 confirm=301",
    ])
  })
}

test "a plot that's marked as missing is refused, and one with a name like it isn't" {
  with_server(() => {
    for name in ["nan", "N/A", "NULL", `"NA"`, "'nan'", `""`, "."] {
      expect scan_with_plot(name) == ["error bad_request line 1: a plant's plot can't be {name}"]
    }

    for name in ["nanjing", "NA1", "0", "süd", "北"] {
      [_, _, verdict] = scan_with_plot(name) else panic("only a verdict follows the peak")
      expect brief(verdict) == "verdict linked shuffles=756 beat=8 tied=5"
    }
  })
}

test "an invisible character can't make a new plot" {
  with_server(() => {
    rest = "p p p p p p p\nmarker m 1 0 AAAABBBB\ntrait t 9 2 3 4 5 6 7 8\nscan seed=1\n"
    expect call("a", "plots p {rest}")[1] == "peak marker=m chromosome=1 position=0 lod=0.367"
    for (hidden, code) in [("\u{a0}", "U+00A0"), ("\u{200b}", "U+200B")] {
      expect call("a", "plots p{hidden} {rest}")
        == ["error bad_request line 1: a name can't hold the invisible character {code}"]
    }
  })
}

test "an untestable trait gets only its error, even if its regions were to be judged" {
  with_server(() => {
    study = "plots n n s s\nmarker m 1 0 AABB"
    expect call("a", "{study}\ntrait t 1 2 3 4\nscan judge=regions\n")
      == ["error untestable no marker differs among the measured plants of any plot"]
    expect call("b", "{study}\ntrait t 1 1 3 3\nscan judge=regions\n")
      == ["error untestable no plot has two different measurements"]
  })
}

fn expect_refused(name: Str, choices: [Str]) {
  for settings in choices {
    [line] = scan_row(row("S"), settings) else panic("a refusal is one line")
    expect line.starts_with("error bad_request line 4: {name} ")
  }
}

// Half of the plants have this plot. The marker looks linked only if they really did share one.
fn scan_with_plot(name: Str) -> List<Text> {
  rest = "marker m 1 0 AABBAABBAAAABBBB\ntrait t 1 4 2 3 11 14 12 13 1 2 3 4 11 12 13 14"
  call("a", "plots n n n n s s s s{" {name}".repeat(8)}\n{rest}\nscan seed=1\n")
}
