import ./samples { parse, refusal }

test "a missing plot is refused in any letter case, bare or quoted" (capitals: u8, plant: u8) {
  for word in ["na", "n/a", "#n/a", "<na>", "nan", "none", "null", ".", "-", "?"] {
    var spelled = ""
    for at, letter in word.char_list() {
      spelled.push_char(if (capitals >> at) % 2 == 1 { letter.upper_ascii() } else { letter })
    }

    for name in [spelled, "'{spelled}'", "\"{spelled}\"", "''", `""`] {
      expect refusal("plots {"n ".repeat(plant)}{name} s") == "a plant's plot can't be {name}"
    }

    for name in ["{spelled}1", "'{spelled}", "'{spelled}\"", "''{spelled}''", "'n'", "'"] {
      call = "plots {name} n\nmarker {spelled} {spelled} 0 AB\ntrait {spelled} 1 2\nscan"
      expect parse(call).study.plot_of == [name, "n"]
    }
  }
}

// Unicode's spaces, and then the other characters that README.md lists.
const invisible: List<(Int, Int)> = [
  (0x09, 0x0d),
  (0x20, 0x20),
  (0x85, 0x85),
  (0xa0, 0xa0),
  (0x1680, 0x1680),
  (0x2000, 0x200a),
  (0x2028, 0x2029),
  (0x202f, 0x202f),
  (0x205f, 0x205f),
  (0x3000, 0x3000),
  (0xad, 0xad),
  (0x200b, 0x200f),
  (0x202a, 0x202e),
  (0x2060, 0x2069),
  (0xfeff, 0xfeff),
]

// Returns a call for each place where a name can go.
fn calls_with(name: Str) -> List<Text> {
  [
    "plots n {name}\nmarker m 1 0 AB\ntrait t 1 2\nscan",
    "plots n n\nmarker {name} 1 0 AB\ntrait t 1 2\nscan",
    "plots n n\nmarker m {name} 0 AB\ntrait t 1 2\nscan",
    "plots n n\nmarker m 1 0 AB\ntrait {name} 1 2\nscan",
  ]
}

test "an invisible character is refused with its code, anywhere in any name" {
  for (first, last) in invisible {
    for code in first..=last {
      char = Char.of(u32(code)) else panic("it's a character")
      if "{char}".trim().is_empty() { continue }  // It separates words, so no name holds it.

      reason = "a name can't hold the invisible character U+{code.hex(4).upper_ascii()}"
      for name in ["{char}", "{char}a", "é{char}北", "NA{char}", "{"x".repeat(64)}{char}"] {
        for call in calls_with(name) { expect refusal(call) == reason }
      }

      // It can also stand where she sees a space between two words.
      for line in ["marker m{char}1 0 AB", "marker m 1{char}0 AB", "trait t{char}1 2"] {
        expect refusal("plots n n\n{line}") == reason
      }
    }
  }
}

test "every other printable character is allowed in a name" {
  set_time_limit(120s)
  for code in 0..=0x10ffff {
    char = Char.of(u32(code)) else continue
    if char.is_unsafe_to_print() or invisible.any(((first, last)) => first <= code <= last) {
      continue
    }

    expect parse_name("a{char}") == "a{char}"
  }

  for call in calls_with(each("süd", "北", "e\u{301}", "جنوب")) {
    expect refusal(call) == "accepted"
  }
}
