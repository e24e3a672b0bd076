import test_tabs { css, open_tab }
import ./page_helpers {
  add_child, names_shown, open_earlier_save, saved_smile, storage_key, store_saved,
}
import ./teeth { Tooth }

fn saved(names: [Text]) -> SavedV1 {
  class = List.filled_by(names.size, at => {
    ChildV1 { id: u32(at), name: NameV1 { text: names[at] }, history: History(Tooth.all[..at]) }
  })

  json.decode<SavedV1>("\{\"class\":{json.encode(class)}}")
}

// The names after the upgrade, in the order that they were saved.
fn upgraded_names(names: [Text]) -> List<Text> {
  saved(names).upgraded().children.sorted_by(child => child.id).map(child => child.name.text)
}

expect upgraded_names([]) == []
expect upgraded_names(["Zoë B.", "Mary  Ann", "B\u{200B}o"]) == ["Zoë B.", "Mary Ann", "Bo"]
expect upgraded_names(["\u{200B}", "la\u{200B}te", "Smile"]) == ["Smile 2", "Smile 3", "Smile"]

test "a look-alike name gets a number that nobody else has" {
  expect upgraded_names(["Mary Ann", "Mary  Ann", "Mary Ann 2"])
    == ["Mary Ann", "Mary Ann 3", "Mary Ann 2"]
}

test "a long name is shortened to make room for its number" {
  long = "W".repeat(20)
  expect upgraded_names([long, "{long}\u{200D}"]) == [long, "{"W".repeat(15)} 2"]
}

type Piece = ann | capital_ann | space | two | unseen | la | te | smile | long

table spelling(piece: Piece) -> Str {
  :ann         => "ann"
  :capital_ann => "ANN"
  :space       => " "
  :two         => "2"
  :unseen      => "\u{200B}"
  :la          => "la"
  :te          => "te"
  :smile       => "Smile"
  :long        => "Wolfeschlegelstein"
}

test "every child keeps their smile, whatever their name was" (spellings: List<List<Piece>>) {
  var names = List<Text>()
  for pieces in spellings {
    name = pieces.map(spelling).join("")
    is_new = names.all(other => unicode.name_key(other) != unicode.name_key(name))
    if is_new and names.size < 20 { names.push(name) }
  }

  before = saved(names)
  after = before.upgraded().children.sorted_by(child => child.id)
  expect after.map(child => (child.id, child.history))
    == before.class.children.map(child => (child.id, child.history))
}

test "an old class that lists a child twice still isn't loaded" {
  expect saved(["Ada", "ADA"]) fails _
}

test "a class that the first version saved keeps its smiles, under names that can be told apart"
    with test_tabs {
  smiles = [
    saved_smile(3330359800, "Mary  Ann", "CA"),
    saved_smile(2788639468, "Mary Ann", "CA"),
    saved_smile(4196761589, "la\u{200B}te", "CA"),
    saved_smile(1236671816, "\u{200B}", "CA"),
  ]

  tab = open_tab("/")
  store_saved(tab, smiles, is_first_version: true)
  tab.reload()
  expect names_shown(tab) == ["Mary Ann", "Mary Ann 2", "Smile 2", "Smile 3"]
  expect tab.count(css(".alert")) == 0 and tab.count(css(".portrait .crown")) == 4 * 18

  add_child(tab, "Ada", [])
  tab.reload()
  expect names_shown(tab) == ["Ada", "Mary Ann", "Mary Ann 2", "Smile 2", "Smile 3"]
  expect (tab.stored(:local, storage_key) else "").starts_with(`{"stet_version":2,`)
}

test "a class that was saved before mystery teeth opens with every tooth numbered" with test_tabs {
  tab = open_earlier_save()
  tab.click("Show all")
  expect tab.texts(css(".slot:not(.last) .summary")) == ["2 to 1", "3 to 0", "3 to 0"]
  tab.click("Cy's smile")
  expect tab.texts(css("dialog .marker")) == ["3", "1", "2"]
}

test "a saved class that can't be read is owned up to" with test_tabs {
  tab = open_tab("/")
  expect tab.count(css(".alert")) == 0
  store_saved(tab, [`{"id":1}`], is_first_version: true)
  tab.reload()
  expect tab.count(css(".alert")) == 1
  add_child(tab, "Ada", [])
  expect tab.count(css(".alert")) == 0 and names_shown(tab) == ["Ada"]
}
