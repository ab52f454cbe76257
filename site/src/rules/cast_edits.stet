// The ways in which the characters, props and rooms can be changed. Panels are kept in step.
import ./edits { Refusal, leave_out }
import ./series { Id, Look, Panel, Series, Thing }

// `original` is the thing as it was when the draft was begun.
pub fn revise_thing(edit series: Series, original: Thing, draft: Thing) {
  at = series.things.find_where(thing => thing.id == draft.id) else fail Refusal.missing
  if series.things[at] != original { fail Refusal.changed_elsewhere }
  for panel in series.story() { check_states_remain(panel, original, draft) }

  series.things[at] = draft
  for edit scene in series.scenes {
    for edit panel in scene.panels {
      panel.changes.retain((id, _) => original.detail(id) is none or draft.detail(id) is not none)
      if edit panel.inked is some(art) and edit art.get(draft.id) is some(look) {
        look = refitted(look, original, draft)
      }
    }
  }
}

// A state can't go while a panel changes to it or was inked with it, unless its whole detail goes.
fn check_states_remain(panel: Panel, original: Thing, draft: Thing) {
  drawn = panel.drawn(original.id)
  for index, detail in original.details {
    kept = draft.detail(detail.id) else continue
    for state in detail.states {
      is_used = panel.changes.get(detail.id) == state.id
        or (drawn is some(look) and look.states[index] == state.id)
      if is_used and kept.state(state.id) is none {
        fail Refusal.state_in_use(state.name, panel.place)
      }
    }
  }
}

// Art that was inked before a detail was tracked is taken to show its first state.
fn refitted(look: Look, original: Thing, draft: Thing) -> Look {
  states = draft.details.map(detail => {
    index = original.details.find_where(it => it.id == detail.id) else return detail.start()
    look.states[index]
  })

  Look { ..look, states }
}

// Whatever a character held is left with nobody.
pub fn remove_thing(edit series: Series, id: Str) {
  at = series.things.find_where(thing => thing.id == id) else return
  removed = series.things.remove(at)
  for edit thing in series.things { forget(edit thing.first_holder, id) }
  for edit scene in series.scenes {
    for edit panel in scene.panels {
      leave_out(edit panel, removed)
      forget_holder(edit panel, id)
    }
  }
}

fn forget_holder(edit panel: Panel, id: Str) {
  for _, edit handover in panel.handovers {
    forget(edit handover.from, id)
    forget(edit handover.to, id)
  }

  if edit panel.inked is some(art) {
    for _, edit look in art { forget(edit look.holder, id) }
  }
}

fn forget(edit holder: Id?, id: Str) {
  if holder == id { holder = none }
}
