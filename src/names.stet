// What a caller may call things.

// Otherwise all the plants whose plot is unknown would be shuffled as if they shared one.
pub type PlotName = Text where not means_missing(it)

const missing_words: List<Text> = [
  "", "NA", "N/A", "#N/A", "<NA>", "NaN", "None", "null", ".", "-", "?",
]

// Returns true if this is how some program writes a value that's missing.
fn means_missing(word: Str) -> Bool {
  bare = inside(word, `"`) else inside(word, "'") else word
  missing_words.any(missing => bare.equals_no_case_ascii(missing))
}

fn inside(word: Str, quote: Str) -> Str? { word.strip_prefix(quote)?.strip_suffix(quote) }
