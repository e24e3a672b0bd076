// The name under a smile. It's the one label that people write themselves, so it's checked.
import json { Json }
import unicode

// A longer name wouldn't fit under a smile.
pub const max_letters = 20

const judging_words: List<Text> = ["late", "abnormal", "delayed", "behind", "slow", "weird"]

pub fn is_judging(text: Str) -> Bool {
  has_judging_word(text) or has_judging_word(reading_of(text))
}

// Only whole words count, so that Kate and Slater are welcome.
fn has_judging_word(text: Str) -> Bool {
  var letters = ""
  for character in unicode.lower(text).chars {
    if unicode.is_letter(character) { letters.push_char(character) } else { letters.push(' ') }
  }

  letters.split(' ').list().any(word => judging_words.has(word))
}

// Whether a character draws nothing, and isn't a space either.
fn is_invisible(character: Char) -> Bool {
  if character.is_space() { return false }
  unicode.is_default_ignorable(character)
    or unicode.category(character) is :control | :format
    // These are the empty Braille cell, the stand-in for an object, and the empty note head.
    or character is '\u{2800}' | '\u{FFFC}' | '\u{1D159}'
}

// Joiners, variation selectors and tags are invisible, but they change how their neighbors are
// drawn. Persian and Indian names need them, and so do emoji.
fn shapes_its_neighbors(character: Char) -> Bool {
  character is '\u{200C}' | '\u{200D}' | '\u{E0020}'..='\u{E007F}'
    or unicode.category(character) == :nonspacing_mark
}

fn keeping(text: Str, is_kept: fn(Char) -> Bool) -> Text {
  var kept = ""
  for character in text.chars {
    if is_kept(character) { kept.push_char(character) }
  }

  kept
}

fn single_spaced(text: Str) -> Text { unicode.words(text).join(" ") }

// The text to show. This also drops the marks that would have a browser draw "etal" backward.
pub fn tidied(typed: Str) -> Text {
  single_spaced(keeping(typed, it => not is_invisible(it) or shapes_its_neighbors(it)))
}

// What someone who sees the text would read, with wide and fancy letters made plain.
fn reading_of(text: Str) -> Text {
  single_spaced(unicode.nfkc(keeping(text, it => not is_invisible(it))))
}

pub type Name { pub readonly text: Text, folded: Text }
  claim not is_judging(@text)
  claim not reading_of(@text).is_empty()
  claim unicode.grapheme_count(@text) <= max_letters
  claim @folded == unicode.name_key(reading_of(@text))

pub type NameProblem = blank | too_long | judging | taken

pub fn Name.new(typed: Str) -> Name {
  claim if succeeds { result.text == tidied(typed) }

  text = tidied(typed)
  reading = reading_of(text)
  if reading.is_empty() { fail NameProblem.blank }
  if unicode.grapheme_count(text) > max_letters { fail NameProblem.too_long }
  if is_judging(text) { fail NameProblem.judging }
  Name { text, folded: unicode.name_key(reading) }
}

// Names that read the same, apart from their capitals, have the same key.
pub fn Name.key(self) -> Str { @folded }

// Burmese can put this many marks on a letter.
const max_marks_in_sentence = 5

// The text to show among the page's own words. A style can only cut off what leaves the whole
// sentence, so this cuts short any pile of marks that would reach its other lines.
pub fn Name.in_sentence(self) -> Text {
  var shown = "", marks = 0
  for character in @text.chars {
    if unicode.category(character) is :nonspacing_mark | :enclosing_mark {
      marks += 1
    } else if not is_invisible(character) {
      marks = 0
    }

    if marks <= max_marks_in_sentence { shown.push_char(character) }
  }

  shown
}

pub data SavedName { text: Text }
pub SavedName is Json

// A name that's loaded is tidied and checked just as if it had been typed.
pub Name is StandIn {
  fn stand_in(self) -> SavedName { SavedName { text: @text } }

  fn from_stand_in(take saved: SavedName) -> Name? {
    Name(saved.text) catch _ { none }
  }
}
