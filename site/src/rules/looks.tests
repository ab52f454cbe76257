import ./tales { changing, handing, lamp, panel, ren, things }

test "a flashback that's printed after the damage doesn't show it" {
  story = [panel(9), changing(1, "sleeve", "torn"), panel(2)]
  expect look_at(story, 0, ren()).states == ["whole", "clear"]
  expect look_at(story, 1, ren()).states == ["torn", "clear"]
  expect look_at(story, 2, ren()).states == ["torn", "clear"]
}

test "an injury in a flashback shows in panels that are printed before it" {
  story = [changing(9, "cheek", "cut"), panel(1)]
  expect look_at(story, 1, ren()).states == ["whole", "cut"]
}

test "a repair replaces the damage, and leaves other details alone" {
  story = [
    changing(1, "sleeve", "torn"), changing(2, "cheek", "cut"), changing(3, "sleeve", "patched"),
  ]
  expect look_at(story, 2, ren()).states == ["patched", "cut"]
}

test "a prop leaves one hand as it reaches another, and can be put down" {
  story = [panel(1), handing(2, "ren", "mio"), handing(3, "mio", none)]
  expect look_at(story, 0, lamp()).holder == "ren"
  expect carried_by(story, 0, things(), "ren") == [lamp()]
  expect carried_by(story, 1, things(), "ren").is_empty()
  expect carried_by(story, 1, things(), "mio") == [lamp()]
  expect look_at(story, 2, lamp()).holder is none
}
