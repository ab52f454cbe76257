import ../rules/tales { handing, inked, panel, things }

// The ids of the panel's cast, by where their middles are from left to right.
fn left_to_right(story: [Panel], at: Size) -> List<Text> {
  actors(story, at, things())
    .sorted_by(it => (it.x + 50.0 * it.scale).to_int_clamped(0, 320))
    .map(it => it.thing.id)
}

test "a prop is drawn once, by whoever holds it, or else on the floor" {
  story = [panel(1), handing(2, "ren", "mio"), handing(3, "mio", none)]
  expect left_to_right(story, 0) == ["lamp", "ren", "mio"]
  expect left_to_right(story, 1) == ["ren", "lamp", "mio"]
  expect left_to_right(story, 2) == ["ren", "mio", "lamp"]
}

test "a sketch of inked art leaves out what the art lacks" {
  var one = inked(panel(1))
  if edit one.inked is some(art) { art.retain((id, _) => id != "mio") }
  expect left_to_right([one], 0) == ["lamp", "ren"]
}

test "a sketch of inked art keeps what has been taken off the list" {
  one = inked(Panel { ..panel(1), cast: ["mio"] })
  expect left_to_right([one], 0) == ["lamp", "ren", "mio"]
}
