import ./tales { changing, handing, inked, lamp, mio, panel, ren, things }

test "a story that agrees with itself has no contradictions" {
  story = [
    inked(panel(9)),
    inked(changing(1, "sleeve", "torn"), sleeve: "torn"),
    handing(2, "ren", none),
    handing(3, none, "mio"),
    changing(4, "sleeve", "patched"),
  ]
  expect in_story(story, things()).is_empty()
  expect in_story([], []).is_empty()
}

test "a flashback that was inked with later damage is flagged" {
  story = [inked(panel(9), sleeve: "torn"), changing(1, "sleeve", "torn")]
  (drawn, due) = (Look { states: ["torn", "clear"] }, Look { states: ["whole", "clear"] })
  expect in_story(story, things())
    == [Contradiction { at: 0, thing: "ren", problem: :misdrawn(drawn, due) }]
}

test "a prop that was inked in the wrong hands is flagged" {
  story = [handing(1, "ren", "mio"), inked(panel(2))]
  expect problems(story, 1, lamp()) is [:misdrawn(_, _)]
}

test "a thing that the inked art has no record of is flagged" {
  expect problems([Panel { ..panel(1), inked: Map<Id, Look>() }], 0, mio()) == [:left_out]
}

test "a prop can't be given away twice, or picked up while it's held" {
  story = [handing(1, "ren", "mio"), handing(2, "ren", "mio"), handing(3, none, "ren")]
  expect problems(story, 1, lamp()) == [:wrong_giver("ren", "mio")]
  expect problems(story, 2, lamp()) == [:wrong_giver(none, "mio")]
}

test "a repair that comes before the damage is flagged" {
  story = [changing(2, "sleeve", "whole"), changing(1, "sleeve", "torn")]
  expect problems(story, 0, ren()) == [:no_change("sleeve")]
  expect problems(story, 1, ren()).is_empty()
}

test "the dead may appear in flashbacks, but not afterward, and can't hold a prop" {
  story = [panel(9), Panel { ..panel(1), exits: ["ren"] }, panel(2)]
  expect in_story(story, things()) == [
    Contradiction { at: 2, thing: "ren", problem: :gone(1) },
    Contradiction { at: 2, thing: "lamp", problem: :holder_gone("ren", 1) },
  ]
}

test "a thing that's gone is no problem in a panel that it isn't in" {
  story = [Panel { ..panel(1), exits: ["mio"] }, Panel { ..panel(2), cast: ["ren"] }]
  expect in_story(story, things()).is_empty()
}

test "several problems with one thing in one panel are each listed once" {
  var muddle = inked(handing(2, "mio", "ren"), holder: "mio")
  muddle.changes["glass"] = "whole"
  story = [Panel { ..panel(1), exits: ["ren", "lamp"] }, Panel { ..muddle, cast: ["lamp"] }]
  (drawn, due) =
    (Look { states: ["whole"], holder: "mio" }, Look { states: ["whole"], holder: "ren" })
  expect in_story(story, things()).map(it => it.problem) == [
    :left_over,  // Ren and Mio are in the art, but not on the list.
    :left_over,
    :no_change("glass"),
    :misdrawn(drawn, due),
    :wrong_giver("mio", "ren"),
    :gone(0),
    :holder_gone("ren", 0),
  ]
}
