// Small stories for the tests of the rules.
import ./series { Detail, Handover, Id, Look, Panel, Place, Scene, Series, State, Thing }

fn detail(id: Str, states: [Str]) -> Detail {
  Detail { id, name: id, states: states.map(state => State { id: state, name: state }) }
}

pub fn ren() -> Thing {
  details = [detail("sleeve", ["whole", "torn", "patched"]), detail("cheek", ["clear", "cut"])]
  Thing { id: "ren", kind: :character, name: "Ren", details }
}

pub fn mio() -> Thing { Thing { id: "mio", kind: :character, name: "Mio" } }

pub fn lamp() -> Thing {
  details = [detail("glass", ["whole", "cracked"])]
  Thing { id: "lamp", kind: :prop, name: "Lamp", figure: :lantern, details, first_holder: "ren" }
}

pub fn things() -> List<Thing> { [ren(), mio(), lamp()] }

// A panel on this page, with everyone in it.
pub fn panel(page: series.Number) -> Panel {
  Panel {
    id: "p{page}",
    place: Place { chapter: 1, page, number: 1 },
    cast: ["ren", "mio", "lamp"],
  }
}

pub fn changing(page: series.Number, detail_id: Str, state: Str) -> Panel {
  var made = panel(page)
  made.changes[detail_id] = state
  made
}

pub fn handing(page: series.Number, take from: Id?, take to: Id?) -> Panel {
  var made = panel(page)
  made.handovers["lamp"] = Handover { from, to }
  made
}

// The same panel, inked with everything as it starts out, apart from Ren's sleeve.
pub fn inked(take original: Panel, sleeve: Str = "whole", take holder: Id? = "ren") -> Panel {
  var art = Map<Id, Look>()
  art["ren"] = Look { states: [sleeve, "clear"] }
  art["mio"] = Look { states: [] }
  art["lamp"] = Look { states: ["whole"], holder }
  Panel { ..original, inked: art }
}

pub fn two_scenes() -> Series {
  Series {
    title: "Tale",
    things: things(),
    scenes: [
      Scene { id: "past", title: "Past", panels: [panel(9)] },
      Scene { id: "now", title: "Now", panels: [changing(1, "sleeve", "torn"), panel(2)] },
    ],
  }
}

pub fn drawn_states(tale: Series, at: Size, thing: Str) -> List<Id>? {
  (try tale.story()[at].drawn(thing)).states
}

pub fn panel_ids(tale: Series) -> List<Id> { tale.story().map(it => it.id) }
