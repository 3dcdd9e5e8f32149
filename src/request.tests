import ./samples { parse, refusal }

test "comments, blank lines and tabs are allowed" {
  study = parse("# a trial\n\nplots\tn  s\nmarker m1 X 2.5 AB\ntrait t 1 2\nscan").study
  expect study.plot_of == ["n", "s"]
  expect study.markers.map(marker => (marker.name, marker.chromosome, marker.position))
    == [("m1", "X", 2.5)]
}

test "a byte order mark changes nothing at the start of any lines" (is_marked: [Bool; 7]) {
  lines = ["# a trial", "", "plots n s", " marker m 1 0 AB", "#", "trait t 1 NA", "scan seed=1"]
  marked = List.filled_by(7, at => if is_marked[at] { "\u{feff}{lines[at]}" } else { lines[at] })
  expect parse(marked.join("\n")) == parse(lines.join("\n"))
}

test "only one byte order mark is skipped, and only at the start of a line" {
  expect refusal("{each("\u{feff}", " ")}\u{feff}plots n")
    == "expected plots, marker, trait or scan"
}

test "each setting is read" {
  expect parse_settings(["budget=9", "seed=18446744073709551615", "min_lod=3.5", "alpha=0.01"])
    == Settings { seed: u64.max_value(), rule: Rule { alpha: 0.01, budget: 9 }, min_lod: 3.5 }
}

test "dip is 4 unless it's set, and sets nothing else" {
  expect parse_settings([]).dip == 4.0
  expect parse_settings(["dip=1.5"]) == Settings { dip: 1.5 }
  expect parse_settings(["seed=1", "dip=1e308", "budget=9"])
    == Settings { seed: 1, rule: Rule { budget: 9 }, dip: 1e308 }
}

test "judge is peak unless it's set, and sets nothing else" {
  expect parse_settings([]).judge == :peak
  expect parse_settings(["judge=peak"]) == Settings {}
  expect parse_settings(["seed=1", "judge=regions"]) == Settings { seed: 1, judge: :regions }
}

test "confirm is 1 unless it's set, and can be as high as a budget on either side of it" {
  expect parse_settings([]).rule.confirm == 1
  expect parse_settings(["confirm=1"]) == Settings {}
  expect parse_settings(["confirm=100000"]) == Settings { rule: Rule { confirm: 100_000 } }

  number = each(1, 300, 100_001, 10_000_000)
  expected = Settings { rule: Rule { budget: number, confirm: number } }
  expect parse_settings(["confirm={number}", "budget={number}"]) == expected
  expect parse_settings(["budget={number}", "confirm={number}"]) == expected
}

test "a bad study is refused with the reason" {
  expect refusal("hello") == "expected plots, marker, trait or scan"
  expect refusal(each("marker m 1 0 AB", "trait t 1", "scan")) == "send the plots first"
  expect refusal("plots") == "a study has 1 to 5000 plants"
  expect refusal("plots n NA") == "a plant's plot can't be NA"
  expect refusal("plots n\nplots n") == "the plots were already sent"
  expect refusal("plots n\nscan") == "send a marker before the scan"
  expect refusal("plots {each("x".repeat(65), "a\u{1b}b")}")
    == "a name has to be printable, and at most 64 bytes"
}

test "a bad marker is refused with the reason" {
  expect refusal("plots n n\nmarker m 1 AB") == "expected marker NAME CHROMOSOME POSITION PARENTS"
  expect refusal("plots n n\nmarker m 1 0 ABA") == "got 3 parents for 2 plants"
  expect refusal("plots n n\nmarker m 1 0 {each("AH", "A-", "ab")}")
    == "each parent has to be A or B"
  expect refusal("plots n n\nmarker m 1 {each("x", "inf", "NaN")} AB")
    == "a position has to be a number"
  expect refusal("plots n n\nmarker m 1 0 AB\nmarker m 2 0 BA") == "marker m was already sent"
}

test "a bad trait is refused with the reason" {
  study = "plots n n\nmarker m 1 0 AB"
  expect refusal("{study}\nscan") == "send the trait before the scan"
  expect refusal("{study}\ntrait") == "expected trait NAME MEASUREMENT..."
  expect refusal("{study}\ntrait t 1 2 3") == "got 3 measurements for 2 plants"
  expect refusal("{study}\ntrait t 1 2\ntrait u 1 2") == "a call has only one trait"
  expect refusal("{study}\ntrait t 1 {each("-", ".", "na", "NaN", "inf", "1,5", "-1e15")}")
    == "a measurement has to be NA, or a number under 1e15 in size"
}

test "a bad setting is refused with the reason" {
  expect refusal("scan fast") == "expected SETTING=VALUE"
  expect refusal("scan lod=3")
    == "the settings are seed, alpha, budget, min_lod, dip, judge and confirm"
  expect refusal("scan min_lod={each("", "NaN")}") == "min_lod has to be a number"
  expect refusal("scan seed={each("-1", "1.5", "18446744073709551616")}")
    == "seed has to be a whole number from 0 to 2^64 - 1"
  expect refusal("scan alpha={each("0", "1", "5%", "0.0500000001")}")
    == "alpha has to be between 0 and 1, with at most 9 places"
  expect refusal("scan budget={each("0", "10000001")}")
    == "budget has to be a whole number from 1 to 10000000"
  expect refusal("scan min_lod=1 min_lod=2") == "min_lod is set twice"
  expect refusal("scan dip={each("1.4", "-4", "", "deep", "Infinity", "1e999", "NaN")}")
    == "dip has to be a finite number, at least 1.5"
  expect refusal("scan dip=4 dip=4") == "dip is set twice"
}

test "a bad confirm is refused with the reason" {
  expect refusal("scan confirm={each("-1", "1e3", "many", "10000001 budget=10000000")}")
    == "confirm has to be a whole number from 1 to the budget"
  expect refusal("scan confirm=5 confirm=5") == "confirm is set twice"
}

test "no line makes the reader panic" (start: u8, rest: List<u8>) {
  var reader = Reader()
  _ = reader.add_line("plots n s")
  _ = reader.add_line("marker m 1 0 AB")
  starts = ["", "plots ", "marker ", "trait t ", "scan "]
  _ = reader.add_line(concat([starts[start % starts.size], rest])) catch _ { none }
}

// Rounded at 22 places, the first would be a perfect link, and the second would be all zeros.
test "measurements that are too small to keep are refused" {
  values = each("1e-22 1.4e-22 5e-22 5.4e-22", "0 NA -5e-30 -6e-30")
  expect refusal("plots n n n n\nmarker m 1 0 AABB\ntrait t {values}\nscan")
    == "these measurements are too small to keep their digits, so use a smaller unit"
}

test "small measurements are accepted if they keep all their digits, or the largest keeps 8" {
  values = each("0 -0 NA 0", "9.999999e-16 1e-22 0 NA", "-1e-15 1e-30 0 0", "1 2 3 5.551115e-17")
  expect refusal("plots n n n n\nmarker m 1 0 AABB\ntrait t {values}\nscan") == "accepted"
}
