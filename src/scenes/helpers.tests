// The calls that several files of scenes make, and ways to read their replies.
import ../main { call }
import ../samples { brief }

// Thirty plants in two plots.
const field = """
  plots n n n n n n n n n n n n n n n s s s s s s s s s s s s s s s
  marker m1 1 0 AAAAAAABBBBBBBBAAAAAAAABBBBBBB
  marker m2 2 0 ABABABABABABABABABABABABABABAB

  """

pub const strong =
  field + "trait depth 1 2 1 3 2 1 2 7 8 9 7 8 9 8 NA 4 5 4 3 4 5 4 3 9 9 8 9 8 9 9\n"

pub const weak =
  field + "trait wilting 0 1 2 2 1 0 1 1 0 2 2 0 1 1 1 3 4 4 3 3 4 4 3 NA 3 4 4 3 4 3\n"

// Its p-value is exactly 0.1, so no number of shuffles can decide it.
pub fn close_case(settings: Str) -> Text {
  "plots n n n n n n\nmarker m 1 0 AAABBB\ntrait t 1 2 3 4 5 6\nscan alpha=0.1 {settings}\n"
}

// A whole call, with its last line left open for more settings.
pub const eight_plants = """
  plots n n n n s s s s
  marker a 1 0 AABBABBB
  marker b 2 0 BBAABBBA
  trait t 0 2 6 8 100 103 NA 105
  scan seed=1 judge=regions
  """

// Markers for twenty plants that measure 1 to 10 and then 21 to 30.
pub table parents_of(kind: Str) -> Str {
  "S"  => "AAAAAAAAAABBBBBBBBBB"  // LOD 11.180
  "M"  => "AAAAAAAAABBBBBBBBBBB"  // 7.781
  "L"  => "BAAAAAAAAABBBBBBBBBB"  // 4.978
  "K"  => "AAAAAABBBBBBBBBBBBBB"  // 3.666
  "Z"  => "ABABABABABABABABABAB"  // 0.010
  else => "AAAAAAAAAAAAAAAAAAAA"  // skipped
}

// Returns the lines for markers of these kinds, on one chromosome at 0, 10, 20 and so on.
pub fn row(kinds: Str) -> List<Text> {
  words = kinds.words().list()
  List.filled_by(words.size, at => "marker m{at} 1 {10 * at} {parents_of(words[at])}\n")
}

// Scans the twenty plants with these markers, and returns the reply.
pub fn scan_row(markers: [Text], settings: Str = "") -> List<Text> {
  measured = "trait t 1 2 3 4 5 6 7 8 9 10 21 22 23 24 25 26 27 28 29 30"
  call("a", "plots{" n".repeat(20)}\n{markers.join("")}{measured}\nscan seed=1 {settings}\n")
}

// The same twenty plants, with a marker on each of four chromosomes.
pub const four_markers: List<Text> = [
  "marker s 1 0 AAAAAAAAAABBBBBBBBBB\n",
  "marker r 2 0 BBBBBBBBBAAAAAAAAAAA\n",
  "marker v 3 0 AAAABBBBBBBBBBBBBBBB\n",
  "marker z 4 0 ABABABABABABABABABAB\n",
]

// How those markers and their trait end at the default alpha, budget and confirm.
pub const z_hopeless = "judged hopeless marker=z effect=1 explained=0.2 shuffles=3 beat=3 tied=0"
pub const s_linked = "judged linked marker=s effect=20 explained=92.4 shuffles=242 beat=0 tied=0"

pub const r_linked =
  "judged linked marker=r effect=-19.0909 explained=83.3 shuffles=242 beat=0 tied=0"

pub const trait_linked = "verdict linked shuffles=242 beat=0 tied=0"

// Returns each region of a reply as "position (from, to)".
pub fn regions_in(reply: [Text]) -> List<Text> {
  reply.filter(line => line.starts_with("region ")).map(line => {
    values = line.words().filter_map(word => word.cut('=').1)
    "{values[2]} ({values[4]}, {values[5]})"
  })
}

// Returns the lines that follow the regions, in brief.
pub fn rulings_in(reply: [Text]) -> List<Text> {
  reply[2..].filter(line => not line.starts_with("region ")).map(line => brief(line))
}

// Returns a reply's last line, in brief.
pub fn verdict_in(reply: [Text]) -> Text {
  brief(reply.last() else panic("a reply has a last line"))
}
