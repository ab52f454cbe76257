import ./contradictions
import ./overtaking
import ./series { Detail, Scene, State }
import ./soundness { is_sound }
import ./tales { changing, handing, inked, panel, ren, things }

fn tale() -> Series {
  panels = [
    inked(panel(1)),
    inked(changing(2, "sleeve", "torn"), sleeve: "torn"),
    inked(handing(3, "ren", "mio"), sleeve: "torn", holder: "mio"),
  ]
  Series { title: "", things: things(), scenes: [Scene { id: "only", title: "", panels }] }
}

fn is_settled(series: Series) -> Bool {
  is_sound(series) and contradictions.in_story(series.story(), series.things).is_empty()
}

test "adding, dropping and reordering details keeps the art's record in step" {
  hat = Detail { id: "hat", name: "Hat", states: [State { id: "on", name: "on" }] }
  (sleeve, cheek) = (ren().details[0], ren().details[1])
  drafts: List<List<Detail>> = [[hat, cheek, sleeve], [cheek], [sleeve], []]
  for details in drafts {
    var series = tale()
    revise_thing(edit series, Thing { ..ren(), details })
    expect is_settled(series)
  }
}

test "a state can only be dropped while no panel uses it" {
  var series = tale(), without_torn = ren(), without_patched = ren()
  without_torn.details[0].states = ren().details[0].states.filter(it => it.id != "torn")
  without_patched.details[0].states = ren().details[0].states.filter(it => it.id != "patched")
  expect revise_thing(edit series, without_torn) fails Refusal.state_in_use("torn", _)
  revise_thing(edit series, without_patched)
  expect is_settled(series)
  expect overtaking.check_thing(tale(), series, "ren") fails Refusal.changed_elsewhere
}

test "removing a thing flags only the art that has a prop in its hands" {
  cases: List<(Text, List<Size>)> = [("ren", [0, 1]), ("mio", [2]), ("lamp", [])]
  for (id, flagged) in cases {
    var series = tale()
    remove_thing(edit series, id)
    expect series.things.size == 2 and is_sound(series)
    found = contradictions.in_story(series.story(), series.things)
    expect found.map(it => it.at) == flagged
    expect found.all(it => it.thing == "lamp" and it.problem is :misdrawn(_, _))
  }
}

test "a thing that's deleted takes only its own stars" {
  var series = tale()
  for thing in ["ren", "lamp"] { art_edits.set_favorite(edit series, "p1", thing, true) }
  remove_thing(edit series, "ren")
  expect is_sound(series) and series.story()[0].favorites == ["lamp"]
}
