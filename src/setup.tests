import ./invalid { Invalid }
import ./model
import ./samples { parse }

fn reply_to(call: Str) -> Text {
  Setup { opening, scan, .. } = prepare(parse("{call}scan budget=16 min_lod=0"), 1)
  opening + replies.progress(scan.after_turn().tally)
}

test "a trait's unit never changes its reply, though too large a one is refused" (field: u64) {
  plants = model.field(field)
  if not model.is_testable(plants) { return }

  in_tenths = model.call_text(plants)
  usual = reply_to(in_tenths)
  for power in List.filled_by(40, step => 14 - step) + [-100, -320] {
    reply = reply_to(in_tenths.replace("e-1", "e{power}")) catch Invalid(_) { "refused" }
    expect reply == if power >= -22 { usual } else { "refused" }
  }
}

test "dip changes nothing but the regions" (field: u64) {
  plants = model.field(field)
  if not model.is_testable(plants) { return }

  Setup { opening: usual_opening, scan: usual, .. } =
    prepare(parse("{model.call_text(plants)}scan budget=50"), 1)
  settings = "budget=50 dip={each("1.5", "1e308")}"
  Setup { opening, scan, .. } = prepare(parse("{model.call_text(plants)}scan {settings}"), 1)
  expect opening.cut_text("region ").0 == usual_opening.cut_text("region ").0
  expect scan.after_turn().tally == usual.after_turn().tally
  expect scan.after_turn().verdict() == usual.after_turn().verdict()
}
