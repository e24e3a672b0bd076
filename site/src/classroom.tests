fn child(id: u32, name: Str) -> Child { Child { id, name: Name(name), history: History() } }

test "saving a child again replaces their smile" {
  var class = Classroom()
  class.put(child(1, "Zed"))
  class.put(child(2, "ada"))
  class.put(Child { ..child(1, "Zed"), history: History([:top_left_front]) }, seen: child(1, "Zed"))
  expect class.by_name().map(it => (it.id, it.history.numbered.size)) == [(2, 0), (1, 1)]
}

test "a name can only be used once" {
  var class = Classroom()
  class.put(child(1, "Ada"))
  expect class.put(child(2, " ADA")) fails NameProblem.taken
  class.remove(child(1, "Ada"))
  class.put(child(2, "ADA"))
  expect class.children == [child(2, "ADA")]
}

test "a saved class that lists a child twice isn't loaded" {
  (ada, bo) = (json.encode(child(1, "Ada")), json.encode(child(2, "Bo")))
  expect json.try_decode<Classroom>("[{ada},{bo}]") is not none
  expect json.try_decode<Classroom>("[{ada},{ada}]") is none
}

test "a saved class with one name under two ids isn't loaded" {
  for look_alike in ["MARY ANN", "Mary  Ann", "Mary A\u{200B}nn"] {
    again = json.encode(child(2, "Bo")).replace("Bo", look_alike)
    expect json.try_decode<Classroom>("[{again}]") is not none
    expect json.try_decode<Classroom>("[{json.encode(child(1, "Mary Ann"))},{again}]") is none
  }
}

test "a smile that has changed since it was seen isn't replaced, removed or cleared" {
  (seen, newer) =
    (child(1, "Ada"), Child { ..child(1, "Ada"), history: History([:top_left_front]) })
  var class = Classroom()
  class.put(newer)
  class.put(child(2, "Bo"))
  expect class.put(child(1, "Ada B"), seen: seen) fails Stale.changed
  expect class.put(seen) fails Stale.changed
  expect class.remove(seen) fails Stale.changed
  class.clear([seen, child(2, "Bo")])
  expect class.children == [newer]
}

test "a smile that has gone since it was seen isn't put back or removed, but can be added afresh" {
  var class = Classroom()
  expect class.put(child(1, "Ada B"), seen: child(1, "Ada")) fails Stale.removed
  expect class.remove(child(1, "Ada")) fails Stale.removed
  class.put(child(1, "Ada"))
  expect class.children == [child(1, "Ada")]
}

test "a saved class with two names under one id isn't loaded" {
  expect json.try_decode<Classroom>(json.encode([child(1, "Ada"), child(1, "Bo")])) is none
}

test "smiles run from A to Z, whatever accents or numbers their names have" {
  names: List<Text> = [
    "ada", "Álvaro", "Bo", "Émile", "Eve", "Łucja", "Maya", "Øystein", "Özge", "Sam 2", "Sam 10",
    "Zoe", "Zoë",
  ]

  for added in [names, names.reversed()] {
    var class = Classroom()
    for id, name in added { class.put(child(u32(id), name)) }
    expect class.by_name().map(it => it.name.text) == names
  }
}
