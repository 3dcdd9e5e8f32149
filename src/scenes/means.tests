// How means keep their ties, and how other measurements are rounded.
import server/scenarios
import ../main { call, with_server }
import ./helpers { rulings_in, verdict_in }

with scenarios

test "means of three scores get the verdict of their totals" {
  with_server(() => {
    totals = [0, 1, 1, 1, 3, 2, 2, 2, 3, 4]
    to_15_digits = "0 0.333333333333333 0.333333333333333 0.333333333333333 1 0.666666666666667 "
      + "0.666666666666667 0.666666666666667 1 1.33333333333333"
    for measured in [
      means_in_full(totals, 1),
      means_in_full(totals, 3),
      means_in_full(totals, 3, "e1"),
      to_15_digits,
    ] {
      expect verdict_on("AAAAABBBBB", measured) == "verdict hopeless shuffles=587 beat=12 tied=45"
    }
  })
}

test "means of seven scores keep their ties, wherever the decimal point is" {
  with_server(() => {
    expect verdict_on("AAABBB", means_in_full([2, 2, 2, 0, 4, 4], 7, each("", "e1")))
      == "verdict hopeless shuffles=3 beat=2 tied=1"
  })
}

test "means keep their ties if they have 15 digits, and lose them if they're cut" {
  with_server(() => {
    totals = [3, 4, 4, 4, 4, 6, 5, 5, 5, 5, 6, 6]
    to_places =
      [14, 13, 2].map(places => totals.map(it => (F64(it) / 3.0).to_fixed(places)).join(" "))
    for measured in [means_in_full(totals, 3), to_places[0]] {
      expect verdict_on("AAAAAABBBBBB", measured)
        == "verdict hopeless shuffles=2825 beat=26 tied=174"
    }

    for measured in to_places[1..] {
      expect verdict_on("AAAAAABBBBBB", measured) == "verdict linked shuffles=300 beat=0 tied=1"
    }
  })
}

test "a region of means gets the counts of the exact fractions" {
  set_time_limit(120s)
  totals: List<Int> = [11, 10, 15, 7, 8, 22, 6, 12, 9, 9, 11, 7, 24, 15, 11, 18, 7, 20, 3, 13]
    + [25, 26, 7, 11, 8, 26, 20, 15, 16, 22, 20, 27, 7, 14, 20, 18, 13, 10, 6, 15]
  text = """
    plots{" p".repeat(40)}
    marker a 1 0 AAAAAAAAAAAAAAAAAAAABBBBBBBBBBBBBBBBBBBB
    marker b 1 10 AAAAAAAAAABAAAAAABAAABBBBBBBBBBBBBBBBBAB
    trait t {means_in_full(totals, 3)}
    scan seed=1 min_lod=0 judge=regions

    """
  with_server(() => {
    expect rulings_in(call("a", text)).filter(line => not line.starts_with("progress ")) == [
      "judged hopeless marker=a effect=1.46667 explained=11.5 shuffles=29769 beat=1472 tied=209",
      "summary shuffles=29769 linked=0 hopeless=1 undecided=0",
      "verdict hopeless shuffles=29769 beat=1472 tied=209",
    ]
  })
}

test "means are exact across plots and gaps, unless any one measurement isn't a mean" {
  with_server(() => {
    (plot, parent, measured, counts) = each(
      ("", "", "", "shuffles=112 beat=7 tied=11"),
      ("e", "A", "0.09090909090909091", "shuffles=179 beat=10 tied=15"),
    )
    text = """
      plots n n n n n s s s s {plot}
      marker m 1 0 AAABBAABB{parent}
      trait t 0.6666666666666666 1 NA 0.3333333333333333 0 1 1.3333333333333333 0 1.3333333333333333 {measured}
      scan seed=1 min_lod=0 judge=regions

      """
    [_, _, _, judged, _, verdict] = call("a", text) else panic("there's one region")
    marker = "marker=m chromosome=1 position=0 lod=0.749 effect=-0.583333 explained=38.9"
    expect judged.starts_with("judged hopeless {marker} {counts} ")
    expect verdict.starts_with("verdict hopeless {counts} ")
  })
}

test "one huge measurement rounds the others, even from another plot" {
  with_server(() => {
    study = "plots a a a a b\nmarker m 1 0 AABBA"
    reply = call("a", "{study}\ntrait t 0.1 0.2 0.6 0.9 1e14\nscan seed=1\n")
    expect reply[1] == "peak marker=m chromosome=1 position=0 lod=Infinity"
    expect reply.size == 4 and verdict_in(reply) == "verdict hopeless shuffles=21 beat=0 tied=7"
  })
}

// Returns these totals' means, each as the shortest decimal that gives the nearest float.
fn means_in_full(totals: [Int], count: Int, exponent: Str = "") -> Text {
  totals.map(total => "{F64(total) / F64(count)}{exponent}").join(" ")
}

// Returns the `verdict` line's counts for a trait in one plot, with one marker.
fn verdict_on(parents: Str, measured: Str) -> Text {
  study = "plots{" p".repeat(parents.size)}\nmarker m 1 0 {parents}"
  verdict_in(call("a", "{study}\ntrait t {measured}\nscan seed=1\n"))
}
