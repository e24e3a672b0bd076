import ./history { History }
import ./names { Name }

// In "1Ada 2Bo*", the digits are ids, and a star is a lost tooth.
fn class(smiles: Str) -> Classroom {
  var made = Classroom()
  for smile in smiles.split(' ') {
    if smile.is_empty() { continue }
    history = if smile.has('*') { History([:top_left_front]) } else { History() }
    made.put(Child { id: smile[0] - '0', name: Name(smile[1..].replace("*", "")), history })
  }

  made
}

fn merged(base: Str, mine: Str, theirs: Str) -> Text {
  merge(class(base), class(mine), class(theirs)).children
    .map(it => "{it.id}{it.name.text}{"*".repeat(it.history.numbered.size)}")
    .sorted()
    .join(" ")
}

test "changes to different smiles are all kept" {
  expect merged("1Ada 2Bo 3Cy 4Di", "1Ada* 3Cy 4Di 5Eve", "1Ada 2Bo 3Cy* 6Flo")
    == "1Ada* 3Cy* 5Eve 6Flo"
}

test "the stored change wins a clash over one smile" {
  expect merged("1Ada", "1Ada*", "1Abe") == "1Abe"
  expect merged("1Ada", "1Ada*", "") == ""
  expect merged("1Ada", "", "1Ada*") == "1Ada*"
}

test "the stored smile wins a clash over one name, however it's written" {
  expect merged("", "1Di*", "2DI") == "2DI"
  expect merged("1Ada 2Bo", "1Di 2Bo", "1Ada 2Di") == "1Ada 2Di"
}

test "two children can swap names, or one take a name that was freed" {
  expect merged("1Ada 2Bo", "1Bo 2Ada", "1Ada 2Bo 3Cy") == "1Bo 2Ada 3Cy"
  expect merged("1Ada", "2Ada*", "1Ada 3Cy") == "2Ada* 3Cy"
}

test "a change of name that's dropped doesn't free the old name" {
  expect merged("1Ada 2Bo", "3Bo 2Ada 1Zed", "1Ada 2Bo 4Zed") == "1Ada 2Bo 4Zed"
}
