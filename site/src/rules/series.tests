import ./tales { inked, panel }

fn scene(id: Str, take panels: List<Panel>) -> Scene { Scene { id, title: id, panels } }

test "the story goes scene by scene, wherever the panels are printed" {
  scenes = [
    scene("z", [panel(9), panel(3)]),
    scene("empty", []),
    scene("a", [panel(1), panel(7), panel(2)]),
  ]
  expect Series { title: "", scenes }.story().map(it => it.id) == ["p9", "p3", "p1", "p7", "p2"]
  expect Series { title: "" }.story().is_empty()
}

test "only inked art shows anything, and only what's recorded in it" {
  expect panel(1).drawn("ren") is none
  expect inked(panel(1), sleeve: "torn").drawn("ren") == Look { states: ["torn", "clear"] }
  expect inked(panel(1)).drawn("ghost") is none
}

test "a scene or a panel is found by its id, in whichever scene that is" {
  scenes = [scene("z", [panel(9)]), scene("empty", []), scene("a", [panel(1), panel(7)])]
  tale = Series { title: "", scenes }
  expect tale.scene("a") == scenes[2] and tale.scene("p7") is none
  expect tale.panel("p7") == panel(7) and tale.panel("a") is none
  expect position_in(tale.story(), "p7") == 2 and position_in(tale.story(), "a") is none
}
