// What a caller may call things.
import ./invalid { Invalid }

const max_name_size = 64

// Otherwise two names that look the same could be different plots or chromosomes.
pub type Name = Text where first_invisible(it) is none

// Otherwise all the plants whose plot is unknown would be shuffled as if they shared one.
pub type PlotName = Name where not marks_missing(it)

// Names come back in the replies, so they mustn't hold anything that could pass for a line break.
pub fn parse_name(word: Str) -> Name {
  name = Name.of(word) else {
    refuse_invisible(word)
    panic("nothing else keeps a word from being a Name")
  }

  if word.size > max_name_size or word.chars.any(char => char.is_unsafe_to_print()) {
    fail Invalid { reason: "a name has to be printable, and at most {max_name_size} bytes" }
  }

  name
}

pub fn parse_plot(word: Str) -> PlotName {
  PlotName.of(parse_name(word)) else fail Invalid { reason: "a plant's plot can't be {word}" }
}

// Fails if the word holds an invisible character, and gives its code.
pub fn refuse_invisible(word: Str) {
  char = first_invisible(word) else return
  code = Int(char).hex(4).upper_ascii()
  fail Invalid { reason: "a name can't hold the invisible character U+{code}" }
}

fn first_invisible(word: Str) -> Char? { word.chars.first_where(char => is_invisible(char)) }

fn is_invisible(char: Char) -> Bool {
  char.is_space()
    or Int(char) is 0xad | 0x200b..=0x200f | 0x202a..=0x202e | 0x2060..=0x2069 | 0xfeff
}

const missing_words: List<Text> = [
  "", "NA", "N/A", "#N/A", "<NA>", "NaN", "None", "null", ".", "-", "?",
]

// Returns true if this is how some program writes a value that's missing.
fn marks_missing(word: Str) -> Bool {
  bare = inside(word, `"`) else inside(word, "'") else word
  missing_words.any(missing => bare.equals_no_case_ascii(missing))
}

fn inside(word: Str, quote: Str) -> Str? { word.strip_prefix(quote)?.strip_suffix(quote) }
