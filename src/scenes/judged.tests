// What `judge=regions` adds to a reply.
import server/scenarios
import ../main { call, with_server }
import ./helpers {
  eight_plants, four_markers, r_linked, rulings_in, s_linked, scan_row, trait_linked, z_hopeless,
}

with scenarios

test "every region is judged, and the reply's other lines stay as they are" {
  with_server(() => {
    reply = scan_row(four_markers, "judge=regions min_lod=0")
    expect rulings_in(reply) == [
      z_hopeless,
      s_linked,
      r_linked,
      "judged linked marker=v effect=16.25 explained=39.0 shuffles=475 beat=5 tied=0",
      "summary shuffles=475 linked=3 hopeless=1 undecided=0",
      trait_linked,
    ]
    expect reply[6]
      == "judged hopeless marker=z chromosome=4 position=0 lod=0.010 effect=1 "
        + "explained=0.2 shuffles=3 beat=3 tied=0 p_low=0.062996052 p_high=1"

    usual = scan_row(four_markers, "min_lod=0")
    expect reply[..6] + reply[11..] == usual
    expect scan_row(four_markers, "judge=peak min_lod=0") == usual
  })
}

test "a region is undecided if the budget runs out first" {
  with_server(() => {
    expect rulings_in(scan_row(four_markers, "judge=regions min_lod=0 budget=300")) == [
      z_hopeless,
      s_linked,
      r_linked,
      "judged undecided marker=v effect=16.25 explained=39.0 shuffles=300 beat=4 tied=0",
      "summary shuffles=300 linked=2 hopeless=1 undecided=1",
      trait_linked,
    ]
  })
}

test "only regions are judged, and there's a summary even if there are none" {
  with_server(() => {
    expect rulings_in(scan_row(four_markers, "judge=regions min_lod=5"))
      == [s_linked, r_linked, "summary shuffles=242 linked=2 hopeless=0 undecided=0", trait_linked]
    expect rulings_in(scan_row(four_markers, "judge=regions min_lod=12"))
      == ["summary shuffles=242 linked=0 hopeless=0 undecided=0", trait_linked]
  })
}

test "an effect is in the trait's own unit" {
  with_server(() => {
    (unit, effect) = each(("000000", "-19090900"), ("e-9", "-0.0000000190909"))
    values = List.filled_by(20, at => "{at + if at < 10 { 1 } else { 11 }}{unit}").join(" ")
    study = "plots{" n".repeat(20)}\n{four_markers.join("")}"
    reply = call("a", "{study}trait t {values}\nscan seed=1 judge=regions min_lod=0\n")
    expect rulings_in(reply)[2] == r_linked.replace("-19.0909", effect)
  })
}

test "regions are judged with plots, a zero, a missing plant and ties" {
  with_server(() => {
    expect rulings_in(call("a", "{eight_plants}\n")) == [
      "judged hopeless marker=b effect=-5 explained=79.1 shuffles=182 beat=18 tied=7",
      "judged hopeless marker=a effect=5.2 explained=85.6 shuffles=305 beat=0 tied=35",
      "summary shuffles=305 linked=0 hopeless=2 undecided=0",
      "verdict hopeless shuffles=305 beat=0 tied=35",
    ]
    expect rulings_in(call("b", "{eight_plants} alpha=0.3\n")) == [
      "judged linked marker=a effect=5.2 explained=85.6 shuffles=45 beat=0 tied=2",
      "judged linked marker=b effect=-5 explained=79.1 shuffles=75 beat=4 tied=3",
      "summary shuffles=75 linked=2 hopeless=0 undecided=0",
      "verdict linked shuffles=45 beat=0 tied=2",
    ]
  })
}
