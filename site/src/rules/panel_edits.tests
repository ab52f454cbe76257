import ./art_edits { ink }
import ./tales { drawn_states, panel, panel_ids, two_scenes }

test "a panel can be moved within its scene, or to another" {
  var tale = two_scenes()
  move_panel(edit tale, "p2", "now", "p1")
  expect panel_ids(tale) == ["p9", "p2", "p1"]
  move_panel(edit tale, "p9", "now", none)
  expect panel_ids(tale) == ["p2", "p1", "p9"]
  expect move_panel(edit tale, "p9", "deleted", none) fails Refusal.missing
  expect panel_ids(tale) == ["p2", "p1", "p9"]
}

test "a thing that leaves a panel takes its changes but not its art, and the panel stays put" {
  var tale = two_scenes()
  ink(edit tale, "p1")
  revise_panel(edit tale, "now", Panel { ..panel(1), cast: ["mio"] })
  expect panel_ids(tale) == ["p9", "p1", "p2"]
  expect tale.story()[1].changes.is_empty()
  expect drawn_states(tale, 1, "ren") == ["torn", "clear"]
  expect drawn_states(tale, 1, "mio") is not none
}

test "two panels can't be printed in one place" {
  var tale = two_scenes()
  expect add_panel(edit tale, "now", Panel { ..panel(9), id: "new" }) fails Refusal.place_taken(_)
  expect revise_panel(edit tale, "now", Panel { ..panel(9), id: "p1" }) fails Refusal.place_taken(_)
  expect tale == two_scenes()
}
