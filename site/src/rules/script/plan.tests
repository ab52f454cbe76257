import ../series { Handover, Number, Scene }
import ../tales

// The first scene has had a panel dragged, so it isn't in reading order.
fn tale() -> Series {
  Series {
    title: "Tale",
    things: tales.things(),
    scenes: [
      Scene { id: "a", title: "A", panels: [tales.panel(6), tales.inked(tales.panel(2))] },
      Scene { id: "b", title: "B", panels: [tales.panel(4)] },
      Scene { id: "c", title: "C" },
    ],
  }
}

fn after(plan: Plan) -> Series {
  var made = tale()
  carry_out(edit made, plan)
  made
}

// The pages of each scene's panels.
fn pages(drafts: [Draft]) -> List<List<Number>> {
  after(Plan { drafts }).scenes.map(scene => scene.panels.map(it => it.place.page))
}

fn joining(scene: Str, page: Number) -> Draft { Draft { scene, panel: tales.panel(page) } }

fn renumbered(scene: Str, from: Number, to: Number) -> Draft {
  Draft { scene, panel: Panel { ..tales.panel(to), id: "p{from}" } }
}

test "a panel joins straight after the one that's printed last before it, or first" {
  drafts = [7, 1, 5, 3, 8].map(page => joining("a", page))
  expect pages(each(drafts, drafts.reversed())) == [[1, 6, 7, 8, 2, 3, 5], [4], []]
}

test "where a panel joins goes by the scenes and places that the panels end up with" {
  expect pages([joining("a", 7), joining("b", 6)]) == [[2, 7], [4, 6], []]
  expect pages([joining("a", 3), renumbered("a", 2, 9)]) == [[3, 6, 9], [4], []]
}

test "a panel that's only renumbered stays where it is in the story" {
  expect pages([renumbered("a", 6, 1), renumbered("a", 2, 0)]) == [[1, 0], [4], []]
}

test "a scene moves to just before another, in either direction" {
  order = after(Plan { moves: [Move { scene: "c", before: "a" }] }).scenes.map(it => it.id)
  expect order == ["c", "a", "b"]
  other = after(Plan { moves: [Move { scene: "a", before: "c" }] }).scenes.map(it => it.id)
  expect other == ["b", "a", "c"]
}

test "a rewritten panel keeps its art, even of what's no longer in it" {
  draft = Draft { scene: "c", panel: Panel { ..tales.panel(2), cast: [], caption: "Empty." } }
  expect after(Plan { drafts: [draft] }).scenes[2].panels
    == [Panel { ..tales.inked(tales.panel(2)), cast: [], caption: "Empty." }]
}

test "a giver who isn't named is whoever has the prop once all the rest is in" {
  drafts = [
    Draft { scene: "b", panel: tales.handing(4, none, none), without_giver: ["lamp"] },
    Draft { scene: "a", panel: tales.handing(1, none, "mio"), without_giver: ["lamp"] },
  ]

  expect after(Plan { drafts }).story().filter_map(it => it.handovers.get("lamp"))
    == [Handover { from: "ren", to: "mio" }, Handover { from: "mio", to: none }]
}
