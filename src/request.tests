import ./samples { parse, refusal }

test "comments, blank lines and tabs are allowed" {
  study = parse("# a trial\n\nplots\tn  s\nmarker m1 X 2.5 AB\ntrait t 1 2\nscan").study
  expect study.plot_of == ["n", "s"]
  expect study.markers.map(marker => (marker.name, marker.chromosome, marker.position))
    == [("m1", "X", 2.5)]
}

test "a byte order mark changes nothing at the start of any lines" (is_marked: [Bool; 7]) {
  lines = ["# a trial", "", "plots n s", " marker m 1 0 AB", "#", "trait t 1 NA", "scan seed=1"]
  marked = List.filled_by(7, at => if is_marked[at] { "\u{feff}{lines[at]}" } else { lines[at] })
  expect parse(marked.join("\n")) == parse(lines.join("\n"))
}

test "only one byte order mark is skipped, and only at the start of a line" {
  expect refusal("{each("\u{feff}", " ")}\u{feff}plots n")
    == "expected plots, marker, trait or scan"
}

test "a bad study is refused with the reason" {
  expect refusal("hello") == "expected plots, marker, trait or scan"
  expect refusal(each("marker m 1 0 AB", "trait t 1", "scan")) == "send the plots first"
  expect refusal("plots") == "a study has 1 to 5000 plants"
  expect refusal("plots n NA") == "a plant's plot can't be NA"
  expect refusal("plots n\nplots n") == "the plots were already sent"
  expect refusal("plots n\nscan") == "send a marker before the scan"
  expect refusal("plots {each("x".repeat(65), "a\u{1b}b")}")
    == "a name has to be printable, and at most 64 bytes"
}

test "a bad marker is refused with the reason" {
  expect refusal("plots n n\nmarker m 1 AB") == "expected marker NAME CHROMOSOME POSITION PARENTS"
  expect refusal("plots n n\nmarker m 1 0 ABA") == "got 3 parents for 2 plants"
  expect refusal("plots n n\nmarker m 1 0 {each("AH", "A-", "ab")}")
    == "each parent has to be A or B"
  expect refusal("plots n n\nmarker m 1 {each("x", "inf", "NaN")} AB")
    == "a position has to be a number"
  expect refusal("plots n n\nmarker m 1 0 AB\nmarker m 2 0 BA") == "marker m was already sent"
}

test "a bad trait is refused with the reason" {
  study = "plots n n\nmarker m 1 0 AB"
  expect refusal("{study}\nscan") == "send the trait before the scan"
  expect refusal("{study}\ntrait") == "expected trait NAME MEASUREMENT..."
  expect refusal("{study}\ntrait t 1 2 3") == "got 3 measurements for 2 plants"
  expect refusal("{study}\ntrait t 1 2\ntrait u 1 2") == "a call has only one trait"
  expect refusal("{study}\ntrait t 1 {each("-", ".", "na", "NaN", "inf", "1,5", "-1e15")}")
    == "a measurement has to be NA, or a number under 1e15 in size"
}

test "no line makes the reader panic" (start: u8, rest: List<u8>) {
  var reader = Reader()
  _ = reader.add_line("plots n s")
  _ = reader.add_line("marker m 1 0 AB")
  starts = ["", "plots ", "marker ", "trait t ", "scan "]
  _ = reader.add_line(concat([starts[start % starts.size], rest])) catch _ { none }
}

// Rounded at 22 places, the first would be a perfect link, and the second would be all zeros.
test "measurements that are too small to keep are refused" {
  values = each("1e-22 1.4e-22 5e-22 5.4e-22", "0 NA -5e-30 -6e-30")
  expect refusal("plots n n n n\nmarker m 1 0 AABB\ntrait t {values}\nscan")
    == "these measurements are too small to keep their digits, so use a smaller unit"
}

test "small measurements are accepted if they keep all their digits, or the largest keeps 8" {
  values = each("0 -0 NA 0", "9.999999e-16 1e-22 0 NA", "-1e-15 1e-30 0 0", "1 2 3 5.551115e-17")
  expect refusal("plots n n n n\nmarker m 1 0 AABB\ntrait t {values}\nscan") == "accepted"
}
