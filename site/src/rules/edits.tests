import ./series { Scene }
import ./tales { changing, panel, things }

fn two_scenes() -> Series {
  Series {
    title: "Tale",
    things: things(),
    scenes: [
      Scene { id: "past", title: "Past", panels: [panel(9)] },
      Scene { id: "now", title: "Now", panels: [changing(1, "sleeve", "torn"), panel(2)] },
    ],
  }
}

fn drawn_states(tale: Series, at: Size, thing: Str) -> List<Id>? {
  (try tale.story()[at].drawn(thing)).states
}

test "inking records the look at that point in the story" {
  var tale = two_scenes()
  ink(edit tale, "p9")
  ink(edit tale, "p2")
  expect drawn_states(tale, 0, "ren") == ["whole", "clear"]
  expect drawn_states(tale, 1, "ren") is none
  expect drawn_states(tale, 2, "ren") == ["torn", "clear"]
}

test "there's no art to correct until the panel is inked" {
  var tale = two_scenes()
  expect record_art(edit tale, "p2", "mio", Look { states: [] }) fails Refusal.missing
  expect ink(edit tale, "deleted") fails Refusal.missing
}

fn ids(tale: Series) -> List<Id> { tale.story().map(it => it.id) }

test "a panel can be moved within its scene, or to another" {
  var tale = two_scenes()
  move_panel(edit tale, "p2", "now", "p1")
  expect ids(tale) == ["p9", "p2", "p1"]
  move_panel(edit tale, "p9", "now", none)
  expect ids(tale) == ["p2", "p1", "p9"]
  expect move_panel(edit tale, "p9", "deleted", none) fails Refusal.missing
  expect ids(tale) == ["p2", "p1", "p9"]
}

test "a scene takes its panels with it, and stops at the ends of the story" {
  var tale = two_scenes()
  shift_scene(edit tale, "past", true)
  expect ids(tale) == ["p9", "p1", "p2"]
  shift_scene(edit tale, "past", false)
  shift_scene(edit tale, "past", false)
  expect ids(tale) == ["p1", "p2", "p9"]
}

test "a thing that leaves a panel takes its changes but not its art, and the panel stays put" {
  var tale = two_scenes()
  ink(edit tale, "p1")
  revise_panel(edit tale, "now", Panel { ..panel(1), cast: ["mio"] })
  expect ids(tale) == ["p9", "p1", "p2"]
  expect tale.story()[1].changes.is_empty()
  expect drawn_states(tale, 1, "ren") == ["torn", "clear"]
  expect drawn_states(tale, 1, "mio") is not none
}

test "only what's off the list can be painted out, and only what's on it can be corrected" {
  var tale = two_scenes()
  ink(edit tale, "p2")
  revise_panel(edit tale, "now", Panel { ..panel(2), cast: ["ren"] })
  expect record_art(edit tale, "p2", "mio", Look { states: [] }) fails Refusal.missing
  for thing in ["ren", "mio"] { paint_out(edit tale, "p2", thing) }
  expect tale.story()[2].inked?.keys() == ["ren", "lamp"]
}

test "two panels can't be printed in one place" {
  var tale = two_scenes()
  expect add_panel(edit tale, "now", Panel { ..panel(9), id: "new" }) fails Refusal.place_taken(_)
  expect revise_panel(edit tale, "now", Panel { ..panel(9), id: "p1" }) fails Refusal.place_taken(_)
  expect tale == two_scenes()
}

test "recording a change leaves the art, and a refused one adds no state" {
  var tale = two_scenes(), events = Events {}
  ink(edit tale, "p2")
  inked = copy tale
  events.states["sleeve"] = State { id: "soaked", name: "soaked" }
  expect record_events(edit tale, "deleted", "ren", events) fails Refusal.missing
  expect tale == inked
  record_events(edit tale, "p2", "ren", events)
  expect look_at(tale.story(), 2, tale.things[0]).states == ["soaked", "clear"]
  expect drawn_states(tale, 2, "ren") == ["torn", "clear"]
}

fn with_two_stars() -> Series {
  var tale = two_scenes()
  ink(edit tale, "p2")
  for thing in ["ren", "mio"] { set_favorite(edit tale, "p2", thing, true) }
  tale
}

fn stars(tale: Series) -> List<Text> { tale.story().map(it => it.favorites.join(" ")) }

test "a star is for one thing in one inked panel that lists it" {
  var tale = with_two_stars()
  expect set_favorite(edit tale, "p1", "ren", true) fails Refusal.missing
  expect set_favorite(edit tale, "p2", "ghost", true) fails Refusal.missing
  set_favorite(edit tale, "p2", "mio", true)
  expect stars(tale) == ["", "", "ren mio"]
  set_favorite(edit tale, "p2", "ren", false)
  expect stars(tale) == ["", "", "mio"]
}

test "going back to pencil clears the stars for good" {
  var tale = with_two_stars()
  return_to_pencil(edit tale, "p2")
  ink(edit tale, "p2")
  expect stars(tale) == ["", "", ""]
}

test "a star outlasts a move, a correction and leaving the list, but not being painted out" {
  var tale = with_two_stars()
  revise_panel(edit tale, "past", Panel { ..panel(5), id: "p2", cast: ["ren"] })
  record_art(edit tale, "p2", "ren", Look { states: ["whole", "clear"] })
  expect stars(tale) == ["", "ren mio", ""]
  paint_out(edit tale, "p2", "mio")
  expect stars(tale) == ["", "ren", ""]
}

test "inking over a thing that was left over takes its star, and no other" {
  var tale = with_two_stars()
  revise_panel(edit tale, "now", Panel { ..panel(2), cast: ["ren"] })
  ink(edit tale, "p2")
  expect stars(tale) == ["", "", "ren"]
}
