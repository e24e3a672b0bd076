import ./helpers { b, c, d, mystery_class, votes_by_model }
import ./names { Name, is_judging }

fn child(name: Str, lost: [Tooth]) -> Child {
  Child { id: 0, name: Name(name), history: History(lost) }
}

fn listed(grouping: Grouping) -> List<Text> {
  class = [
    child("Ada", [c, d, b]),
    child("Bo", [c, d]),
    child("Cy", [d, c]),
    child("Di", []),
    child("Ed", [c, d]),
    child("Flo", [c, b]),
    child("Gus", [c]),
  ]

  groups_of(class, grouping).map(group => {
    "{group.label.text()}: {group.members.map(member => member.name.text).join(" ")}"
  })
}

expect listed(:everyone) == ["Everyone, A to Z: Ada Bo Cy Di Ed Flo Gus"]
expect listed(:gaps) == ["No gaps: Di", "1 gap: Gus", "2 gaps: Bo Cy Ed Flo", "3 gaps: Ada"]
expect groups_of([], :gaps) == []

test "symmetry needs each gap's twin, and not just as many gaps on each side" {
  expect listed(:symmetry) == [
    "Both sides match: Bo Cy Di Ed",
    "More gaps on the left: Gus",
    "More gaps on the right: Ada",
    "Criss-cross gaps: Flo",
  ]
}

test "histories match only if their order does" {
  both = "Bottom left front tooth, then bottom right front tooth"
  expect listed(:history(20)) == ["{both}: Bo Ed", "One of a kind: Ada Cy Di Flo Gus"]
  expect listed(:history(2)) == ["{both}: Ada Bo Ed", "One of a kind: Cy Di Flo Gus"]
  expect listed(:history(1))
    == ["Bottom left front tooth: Ada Bo Ed Flo Gus", "One of a kind: Cy Di"]
}

test "a lone mystery tooth is a child's last if the box is ticked, or if it's their only gap" {
  expect story_of(History([c], [b], true), 20) == [c, b]
  expect story_of(History([], [b]), 20) == [b]
  expect story_of(History([c], [b]), 1) is none
  expect story_of(History([], [c, b]), 1) is none
}

// A slow model that reads only the child's votes. The next tooth has one over all that are left.
fn story_by_model(history: History, depth: Size) -> List<Tooth>? {
  votes = votes_by_model([history])
  var story = List<Tooth>()
  for _ in 0..min(depth, history.numbered.size + history.mysteries.size) {
    rest = Tooth.all.filter(tooth => not story.has(tooth))
    story.push(try rest.first_where(tooth => votes[Int(tooth)].sum() == rest.size - 1))
  }

  story
}

test "a history is matched on just the teeth that its own votes settle" {
  for seed in 0..50 {
    for history in mystery_class(seed) {
      for depth in [1, 2, 4, 20] {
        expect story_of(history, depth) == story_by_model(history, depth)
      }
    }
  }
}

test "no label calls a smile late or abnormal" (label: Label) {
  expect not is_judging(label.text())
}
