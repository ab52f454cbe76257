import ./panel_edits { revise_panel }
import ./tales { drawn_states, panel, two_scenes }

test "inking records the look at that point in the story" {
  var tale = two_scenes()
  ink(edit tale, "p9")
  ink(edit tale, "p2")
  expect drawn_states(tale, 0, "ren") == ["whole", "clear"]
  expect drawn_states(tale, 1, "ren") is none
  expect drawn_states(tale, 2, "ren") == ["torn", "clear"]
}

test "there's no art to correct until the panel is inked" {
  var tale = two_scenes()
  expect record_art(edit tale, "p2", "mio", Look { states: [] }) fails Refusal.missing
  expect ink(edit tale, "deleted") fails Refusal.missing
}

test "only what's off the list can be painted out, and only what's on it can be corrected" {
  var tale = two_scenes()
  ink(edit tale, "p2")
  revise_panel(edit tale, "now", Panel { ..panel(2), cast: ["ren"] })
  expect record_art(edit tale, "p2", "mio", Look { states: [] }) fails Refusal.missing
  for thing in ["ren", "mio"] { paint_out(edit tale, "p2", thing) }
  expect tale.story()[2].inked?.keys() == ["ren", "lamp"]
}

fn with_two_stars() -> Series {
  var tale = two_scenes()
  ink(edit tale, "p2")
  for thing in ["ren", "mio"] { set_favorite(edit tale, "p2", thing, true) }
  tale
}

fn stars(tale: Series) -> List<Text> { tale.story().map(it => it.favorites.join(" ")) }

test "a star is for one thing in one inked panel that lists it" {
  var tale = with_two_stars()
  expect set_favorite(edit tale, "p1", "ren", true) fails Refusal.missing
  expect set_favorite(edit tale, "p2", "ghost", true) fails Refusal.missing
  set_favorite(edit tale, "p2", "mio", true)
  expect stars(tale) == ["", "", "ren mio"]
  set_favorite(edit tale, "p2", "ren", false)
  expect stars(tale) == ["", "", "mio"]
}

test "going back to pencil clears the stars for good" {
  var tale = with_two_stars()
  return_to_pencil(edit tale, "p2")
  ink(edit tale, "p2")
  expect stars(tale) == ["", "", ""]
}

test "a star outlasts a move, a correction and leaving the list, but not being painted out" {
  var tale = with_two_stars()
  revise_panel(edit tale, "past", Panel { ..panel(5), id: "p2", cast: ["ren"] })
  record_art(edit tale, "p2", "ren", Look { states: ["whole", "clear"] })
  expect stars(tale) == ["", "ren mio", ""]
  paint_out(edit tale, "p2", "mio")
  expect stars(tale) == ["", "ren", ""]
}

test "inking over a thing that was left over takes its star, and no other" {
  var tale = with_two_stars()
  revise_panel(edit tale, "now", Panel { ..panel(2), cast: ["ren"] })
  ink(edit tale, "p2")
  expect stars(tale) == ["", "", "ren"]
}
