// What a caller may call things.

// Otherwise two names that look the same could be different plots or chromosomes.
pub type Name = Text where first_invisible(it) is none

// Otherwise all the plants whose plot is unknown would be shuffled as if they shared one.
pub type PlotName = Name where not marks_missing(it)

pub fn first_invisible(word: Str) -> Char? { word.chars.first_where(char => is_invisible(char)) }

fn is_invisible(char: Char) -> Bool {
  char.is_space()
    or Int(char) is 0xad | 0x200b..=0x200f | 0x202a..=0x202e | 0x2060..=0x2069 | 0xfeff
}

const missing_words: List<Text> = [
  "", "NA", "N/A", "#N/A", "<NA>", "NaN", "None", "null", ".", "-", "?",
]

// Returns true if this is how some program writes a value that's missing.
fn marks_missing(word: Str) -> Bool {
  bare = inside(word, `"`) else inside(word, "'") else word
  missing_words.any(missing => bare.equals_no_case_ascii(missing))
}

fn inside(word: Str, quote: Str) -> Str? { word.strip_prefix(quote)?.strip_suffix(quote) }
