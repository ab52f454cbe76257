import ./tales { changing, handing, inked, lamp, panel, ren }

test "the matches come nearest first, from before and after" {
  story = [inked(panel(1)), panel(2), panel(3), panel(4), inked(panel(5))]
  expect references(story, 3, ren()) == [4, 0]
}

test "a panel isn't its own reference" { expect references([inked(panel(1))], 0, ren()).is_empty() }

test "one detail that differs rules a panel out" {
  story = [inked(panel(1)), changing(2, "cheek", "cut")]
  expect references(story, 1, ren()).is_empty()
}

test "a look that comes back matches the panels from before" {
  story = [
    inked(panel(1)),
    inked(changing(2, "sleeve", "torn"), sleeve: "torn"),
    changing(3, "sleeve", "whole"),
  ]
  expect references(story, 2, ren()) == [0]
}

test "a panel that was inked wrongly is offered for neither look" {
  story = [panel(1), inked(panel(2), sleeve: "torn"), changing(3, "sleeve", "torn")]
  expect references(story, 0, ren()).is_empty()
  expect references(story, 2, ren()).is_empty()
}

test "a prop has to be in the same hands" {
  story = [inked(panel(1)), inked(handing(2, "ren", "mio"), holder: "mio"), panel(3)]
  expect references(story, 2, lamp()) == [1]
}

test "only a thing's first end divides its references, wherever the panels are printed" {
  ending = inked(Panel { ..panel(2), exits: ["lamp"] })
  again = inked(Panel { ..panel(3), exits: ["lamp"] })
  story = [inked(panel(8)), inked(panel(9)), ending, inked(panel(1)), again]
  expect references(story, 1, lamp()) == [0]
  expect references(story, 2, lamp()) == [3, 4]
  expect references(story, 2, ren()) == [1, 3, 0, 4]
}

fn starring(take original: Panel, thing: Str) -> Panel { Panel { ..original, favorites: [thing] } }

test "a thing's own favorites come first, nearest first, and the earlier wins a tie" {
  var story = List.filled_by(7, at => inked(panel(at)))
  for at in [0, 5, 6] { story[at].favorites = ["ren"] }
  expect references(story, 3, ren()) == [5, 0, 6, 2, 4, 1]
  expect references(story, 3, lamp()) == [2, 4, 1, 5, 0, 6]
}

test "a favorite isn't offered for itself, for another look, with wrong art or across an end" {
  story = [
    starring(inked(panel(1)), "ren"),
    starring(inked(panel(2), sleeve: "torn"), "ren"),
    inked(panel(3)),
    starring(inked(changing(4, "sleeve", "torn"), sleeve: "torn"), "ren"),
    starring(inked(Panel { ..changing(5, "sleeve", "whole"), exits: ["ren"] }), "ren"),
  ]
  expect references(story, 0, ren()) == [2]
}
