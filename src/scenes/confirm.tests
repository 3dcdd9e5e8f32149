// How `confirm` takes a link on to more shuffles, for the trait and for its regions.
import server/scenarios
import ../main { call, with_server }
import ./helpers {
  close_case, eight_plants, four_markers, r_linked, row, rulings_in, s_linked, scan_row, verdict_in,
  z_hopeless,
}

with scenarios

test "links are shuffled on to confirm, and a hopeless region isn't" {
  with_server(() => {
    reply = scan_row(four_markers, "judge=regions min_lod=0 confirm=1000")
    expect rulings_in(reply) == [
      z_hopeless,
      s_linked.replace("242", "1000"),
      r_linked.replace("242", "1000"),
      "judged linked marker=v effect=16.25 explained=39.0 shuffles=1000 beat=9 tied=1",
      "summary shuffles=1000 linked=3 hopeless=1 undecided=0",
      "verdict linked shuffles=1000 beat=0 tied=0",
    ]
    expect scan_row(four_markers, "judge=peak min_lod=0 confirm=1000") == reply[..6] + reply[11..]
  })
}

test "a region that needs more shuffles than confirm ends as it does without it" {
  with_server(() => {
    confirmed = [z_hopeless, s_linked, r_linked].map(line => line.replace("242", "300"))
    expect rulings_in(scan_row(four_markers, "judge=regions min_lod=0 confirm=300"))
      == confirmed + [
        "judged linked marker=v effect=16.25 explained=39.0 shuffles=475 beat=5 tied=0",
        "summary shuffles=475 linked=3 hopeless=1 undecided=0",
        "verdict linked shuffles=300 beat=0 tied=0",
      ]
    spent = scan_row(four_markers, "judge=regions min_lod=0 confirm=300 budget=300")
    expect rulings_in(spent)
      == confirmed + [
        "judged undecided marker=v effect=16.25 explained=39.0 shuffles=300 beat=4 tied=0",
        "summary shuffles=300 linked=2 hopeless=1 undecided=1",
        "verdict linked shuffles=300 beat=0 tied=0",
      ]
  })
}

test "a confirmed link counts the extra shuffles that beat or tie it" {
  with_server(() => {
    expect rulings_in(call("a", "{eight_plants} alpha=0.3 confirm=500\n")) == [
      "judged linked marker=a effect=5.2 explained=85.6 shuffles=500 beat=0 tied=60",
      "judged linked marker=b effect=-5 explained=79.1 shuffles=500 beat=60 tied=24",
      "summary shuffles=500 linked=2 hopeless=0 undecided=0",
      "verdict linked shuffles=500 beat=0 tied=60",
    ]
  })
}

test "a confirm that every link already has changes nothing" {
  with_server(() => {
    settings = "min_lod=0 judge={each("peak", "regions")}"
    usual = scan_row(four_markers, settings)
    for confirm in [1, 242] {
      expect scan_row(four_markers, "{settings} confirm={confirm}") == usual
    }
  })
}

test "confirm can be over the default budget, if the call's own is higher" {
  with_server(() => {
    expect scan_row(row("Z"), "confirm=100001 budget=200000") == scan_row(row("Z"), "budget=200000")
  })
}

// Shuffle 50 ties the peak, which puts p_high back over alpha until shuffle 70.
test "a link that has lost its support at confirm goes on until it has it again" {
  with_server(() => {
    expect ending_at("0.3", "seed=5") == "verdict linked shuffles=45 beat=0 tied=2"
    expect ending_at("0.3", "seed=5 confirm=49") == "verdict linked shuffles=49 beat=0 tied=2"
    expect ending_at("0.3", "seed=5 confirm=50") == "verdict linked shuffles=70 beat=0 tied=6"
    expect ending_at("0.3", "seed=5 confirm=50 budget=50")
      == "verdict undecided shuffles=50 beat=0 tied=3"
  })
}

// Returns how the close case ends at this alpha. Its one region has to end the same way.
fn ending_at(alpha: Str, settings: Str) -> Text {
  text = close_case("{settings} min_lod=0").replace("alpha=0.1", "alpha={alpha}")
  ending = verdict_in(call("a", text))
  judged = rulings_in(call("b", text.replace("scan", "scan judge=regions")))
  (verdict, counts) = ending.trim_prefix("verdict ").cut(' ')
  expect judged.has("judged {verdict} marker=m effect=3 explained=77.1 {counts else ""}")
  expect judged.last() == ending
  ending
}
