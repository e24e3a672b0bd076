expect Name("  Zoë B. ").text == "Zoë B."
expect Name("ZOË").key() == Name("zoë").key()
expect Name("  ") fails NameProblem.blank
expect Name("é".repeat(20)).text.char_count() == 20
expect Name("é".repeat(21)) fails NameProblem.too_long

test "a name can't call a smile late or abnormal" {
  for typed in ["late", "Sam (LATE)", "abnormal!", "late-Sam"] {
    expect Name(typed) fails NameProblem.judging
  }

  for typed in ["Kate", "Slater", "Latest"] { expect Name(typed).text == typed }
  expect json.try_decode<Name>(`{"text":"Sam"}`) == Name("Sam")
  expect json.try_decode<Name>(`{"text":"Late Sam"}`) is none
}

test "spaces are tidied, so that they can't make two names out of one" {
  for typed in ["Mary  Ann", "Mary\tAnn", "Mary\u{A0}Ann", "Mary\u{200A}Ann", "Mary \u{200B} Ann"] {
    expect Name(typed).text == "Mary Ann" and Name(typed).key() == Name("Mary Ann").key()
  }

  expect Name("MaryAnn").key() != Name("Mary Ann").key()
  expect Name("Zoe").key() != Name("Zoë").key()
}

// These are written out by hand, so that they don't share a mistake with `is_invisible`.
const unseen: List<Text> = [
  "\u{0}", "\u{7F}", "\u{AD}", "\u{34F}", "\u{61C}", "\u{115F}", "\u{180E}", "\u{200B}", "\u{200C}",
  "\u{200D}", "\u{200E}", "\u{202E}", "\u{2060}", "\u{2067}", "\u{2800}", "\u{3164}", "\u{FE0F}",
  "\u{FEFF}", "\u{FFA0}", "\u{FFF9}", "\u{FFFC}", "\u{1D159}", "\u{E0061}", "\u{E0100}",
]

test "an invisible character can't make a name new, or blank, or hide a judgment" {
  for hidden in unseen {
    for typed in ["{hidden}Zoë", "Z{hidden}oë", "Zoe{hidden}\u{308}", "Zoë {hidden}"] {
      expect Name(typed).key() == Name("Zoë").key()
    }

    expect Name(hidden) fails NameProblem.blank
    expect Name("{hidden} {hidden}") fails NameProblem.blank
    expect Name("la{hidden}te") fails NameProblem.judging
    expect Name("Sam ab{hidden}normal") fails NameProblem.judging
  }
}

test "wide and fancy letters count as plain ones" {
  expect Name("Ａda").key() == Name("Ada").key()
  for typed in ["ｌａｔｅ", "𝐥𝐚𝐭𝐞", "ⓛⓐⓣⓔ", "late™"] {
    expect Name(typed) fails NameProblem.judging
  }
}

test "a name can't be drawn backward" { expect Name("\u{202E}etal").text == "etal" }

test "names that need a joiner or a selector keep it" {
  for typed in [
    "علی\u{200C}رضا",
    "ශ්\u{200D}රී",
    "葛\u{E0100}",
    "Bo 👩\u{200D}🚀",
    "Cy ❤\u{FE0F}",
    "李",
  ] {
    expect Name(typed).text == typed
  }
}

test "a saved name gets the same checks as a typed one" {
  expect json.try_decode<Name>(`{"text":"Mary  Ann"}`) == Name("Mary Ann")
  for text in ["", "\u{200B}", "la\u{200B}te", "W".repeat(21)] {
    expect json.try_decode<Name>(json.encode(SavedName { text })) is none
  }
}

// If it didn't, one odd name would make the whole class unreadable after a reload.
test "any name that's accepted loads again as it was" (text: Text, picks: List<u8>) {
  pieces = unseen + ["a", "e", "\u{308}", " ", "\u{A0}", "´", "ﷺ", "ｌ", text]
  for typed in [text, picks.map(pick => pieces[Int(pick) % pieces.size]).join("")] {
    name = Name(typed) catch _ { continue }
    expect json.try_decode<Name>(json.encode(name)) == name
  }
}

test "each of the six judging words is refused" {
  for word in ["Late", "Abnormal", "Delayed", "Behind", "Slow", "Weird"] {
    expect Name("{word} Bo") fails NameProblem.judging
  }
}

test "a real name is whole in a sentence, however its marks are stacked" {
  for typed in [
    "Nguye\u{302}\u{303}n",
    "Ångström",
    "น้ำผึ้ง",
    "བསྒྲུབས",
    "လွှို့",
    "שִּׁ֖ירָה",
    "ශ්\u{200D}රී",
    "Bo 👩\u{200D}❤\u{FE0F}\u{200D}👩",
  ] {
    expect Name(typed).in_sentence() == typed
  }
}

test "a pile of marks is accepted and kept, and is only cut short in a sentence" {
  typed = "Z" + "\u{301}".repeat(5000) + "oe\u{308}"
  expect Name(typed).text == typed
    and json.try_decode<Name>(json.encode(Name(typed))) == Name(typed)
  expect Name(typed).in_sentence() == "Z" + "\u{301}".repeat(5) + "oe\u{308}"
}
