import ./tales { panel_ids, two_scenes }

test "a scene takes its panels with it, and stops at the ends of the story" {
  var tale = two_scenes()
  shift_scene(edit tale, "past", true)
  expect panel_ids(tale) == ["p9", "p1", "p2"]
  shift_scene(edit tale, "past", false)
  shift_scene(edit tale, "past", false)
  expect panel_ids(tale) == ["p1", "p2", "p9"]
}
