import ./series { Look, Scene }
import ./tales { changing, handing, inked, lamp, panel, ren, things }

fn with_panels(take panels: List<Panel>) -> Series {
  Series { title: "", things: things(), scenes: [Scene { id: "only", title: "", panels }] }
}

test "an empty series is sound, and so is one with a contradiction" {
  expect is_sound(Series { title: "" })
  expect is_sound(with_panels([inked(panel(1), sleeve: "torn"), handing(2, "mio", "ren")]))
}

test "a panel can't name what isn't there" {
  broken = [
    changing(1, "hat", "torn"),
    changing(1, "sleeve", "singed"),
    handing(1, "ren", "lamp"),
    handing(1, "ghost", "ren"),
    inked(panel(1), sleeve: "singed"),
    inked(panel(1), holder: "ghost"),
    Panel { ..panel(1), cast: ["ren", "ghost"] },
    Panel { ..panel(1), cast: ["ren", "ren"] },
    Panel { ..panel(1), exits: ["ghost"] },
    inked(Panel { ..panel(1), cast: ["mio"] }, sleeve: "singed"),
    Panel { ..panel(1), inked: Map.of(["ghost"], id => (Text(id), Look { states: [] })) },
    Panel { ..changing(1, "sleeve", "torn"), cast: ["mio"] },
  ]
  for one in broken { expect not is_sound(with_panels([one])) }
}

test "only a prop that nobody else holds can be inked in a deleted character's hands" {
  cases: List<(Text, Id?, Bool)> = [
    ("lamp", none, true), ("lamp", "ren", false), ("mio", none, false),
  ]
  for (id, holder, is_allowed) in cases {
    var one = inked(panel(1), holder: holder)
    if edit one.inked is some(art) { art[id].deleted_holder = "Iwao" }
    expect is_sound(with_panels([one])) == is_allowed
  }
}

test "two panels can't share an id or a place" {
  expect not is_sound(with_panels([panel(1), Panel { ..panel(1), id: "other" }]))
  expect not is_sound(with_panels([panel(1), Panel { ..panel(2), id: "p1" }]))
}

test "two things can't share a detail, and a character can't be held" {
  expect not is_sound(Series { title: "", things: [ren(), Thing { ..ren(), id: "twin" }] })
  expect not is_sound(Series { title: "", things: [Thing { ..ren(), first_holder: "ren" }] })
  expect not is_sound(Series { title: "", things: [lamp()] })
}

test "a star needs an inked panel and a thing, which may be off the list" {
  expect is_sound(with_panels([inked(Panel { ..panel(1), cast: ["mio"], favorites: ["ren"] })]))
  expect not is_sound(with_panels([Panel { ..panel(1), favorites: ["ren"] }]))
  expect not is_sound(with_panels([inked(Panel { ..panel(1), favorites: ["ghost"] })]))
}
