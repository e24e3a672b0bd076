// The name under a smile. It's the one label that people write themselves, so it's checked.
import json { Json }
import unicode

// A longer name wouldn't fit under a smile.
pub const max_letters = 20

const judging_words: List<Text> = ["late", "abnormal", "delayed", "behind", "slow", "weird"]

// Only whole words count, so that Kate and Slater are welcome.
pub fn is_judging(text: Str) -> Bool {
  var letters = ""
  for character in unicode.lower(text).chars {
    if unicode.is_letter(character) { letters.push_char(character) } else { letters.push(' ') }
  }

  letters.split(' ').list().any(word => judging_words.has(word))
}

pub type Name { pub readonly text: Text }
  claim not is_judging(@text)

pub Name is Json

pub type NameProblem = blank | too_long | judging | taken

pub fn Name.new(typed: Str) -> Name {
  text: Text = unicode.trim(typed)
  if text.is_empty() { fail NameProblem.blank }
  if unicode.grapheme_count(text) > max_letters { fail NameProblem.too_long }
  if is_judging(text) { fail NameProblem.judging }
  Name { text }
}

// Names that differ only in their capitals have the same key.
pub fn Name.key(self) -> Text { unicode.name_key(@text) }

expect Name("  Zoë B. ").text == "Zoë B."
expect Name("ZOË").key() == Name("zoë").key()
expect Name("  ") fails NameProblem.blank
expect Name("é".repeat(20)).text.char_count() == 20
expect Name("é".repeat(21)) fails NameProblem.too_long

test "a name can't call a smile late or abnormal" {
  for typed in ["late", "Sam (LATE)", "abnormal!", "late-Sam"] {
    expect Name(typed) fails NameProblem.judging
  }

  for typed in ["Kate", "Slater", "Latest"] { expect Name(typed).text == typed }
  expect json.try_decode<Name>(`{"text":"Sam"}`) == Name("Sam")
  expect json.try_decode<Name>(`{"text":"Late Sam"}`) is none
}
