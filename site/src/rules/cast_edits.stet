// The ways in which the characters, props and rooms can be changed. Panels are kept in step.
import ./art_edits { clear_art }
import ./edit_words { forgets, has_detail, is_painted_out, revises_all, same_heading, same_setup }
import ./edits { Refusal }
import ./event_edits { clear_events }
import ./series { Handover, Id, Look, Panel, Scene, Series, Thing }

// Puts the draft in the place of the thing that has its id.
pub fn revise_thing(edit series: Series, draft: Thing) {
  spec things = (old series).things
  spec found = things.find_where(thing => thing.id == draft.id)
  claim succeeds
    == (found is some(index)
      and every panel in (old series).story() { not loses_a_state(panel, things[index], draft) })
  claim if fails { identical(series, old series) }
  claim if succeeds and found is some(index) {
    series.things == things.with_item_at(index, draft)
      and revises_all(old series, series, (was, now) => keeps_step(was, now, things[index], draft))
  }

  at = series.things.find_where(thing => thing.id == draft.id) else fail Refusal.missing
  original = copy series.things[at]
  for panel in series.story() { check_states_remain(panel, original, draft) }

  series.things[at] = draft
  for edit scene in series.scenes { refit_scene(edit scene, original, draft) }
}

// The panel changes to a state, or was inked with one, that the draft drops from a detail that it
// keeps.
spec fn loses_a_state(panel: Panel, original: Thing, draft: Thing) -> Bool {
  any index, detail in original.details {
    draft.details.first_where(it => it.id == detail.id) is some(kept)
      and any state in detail.states {
        kept.states.all(it => it.id != state.id)
          and (panel.changes.get(detail.id) == state.id
            or (panel.drawn(original.id) is some(look) and look.states.get(index) == state.id))
      }
  }
}

// The panel loses only the changes to the details that have gone, and only this thing's art is
// rewritten.
spec fn keeps_step(was: Panel, now: Panel, original: Thing, draft: Thing) -> Bool {
  opaque

  identical(now, Panel { ..was, changes: now.changes, inked: now.inked })
    and (now.inked is none) == (was.inked is none)
    and (every id: Id {
      now.changes.get(id)
        == if has_detail(original, id) and not has_detail(draft, id) {
          none
        } else {
          was.changes.get(id)
        }
    })
    and every id: Id {
      if id == draft.id and was.drawn(id) is some(look) {
        now.drawn(id) is some(fitted) and shows_the_same(look, fitted, original, draft)
      } else {
        now.drawn(id) == was.drawn(id)
      }
    }
}

// Each detail that's kept has the state that it was drawn in, wherever it has moved to, and a new
// one has its first.
spec fn shows_the_same(was: Look, now: Look, original: Thing, draft: Thing) -> Bool {
  now == Look { ..was, states: now.states }
    and now.states.size == draft.details.size
    and every index, detail in draft.details {
      if original.details.find_where(it => it.id == detail.id) is some(source) {
        was.states.get(source) == now.states[index]
      } else {
        now.states[index] == detail.states[0].id
      }
    }
}

// A state can't go while a panel changes to it or was inked with it, unless its whole detail goes.
fn check_states_remain(panel: Panel, original: Thing, draft: Thing) {
  claim fails == loses_a_state(panel, original, draft)

  drawn = panel.drawn(original.id)
  for index, detail in original.details {
    kept = draft.detail(detail.id) else continue
    for state in detail.states {
      is_used = panel.changes.get(detail.id) == state.id
        or (drawn is some(look) and look.states[index] == state.id)
      if is_used and kept.state(state.id) is none {
        fail Refusal.state_in_use(state.name, panel.place)
      }
    }
  }
}

fn refit_scene(edit scene: Scene, original: Thing, draft: Thing) {
  claim same_heading(old scene, scene) and scene.panels.size == old scene.panels.size
  claim every index, was in old scene.panels {
    keeps_step(was, scene.panels[index], original, draft)
  }

  for edit panel in scene.panels { refit(edit panel, original, draft) }
}

fn refit(edit panel: Panel, original: Thing, draft: Thing) {
  claim keeps_step(old panel, panel, original, draft)

  panel.changes.retain((id, _) => original.detail(id) is none or draft.detail(id) is not none)
  if edit panel.inked is some(art) and edit art.get(draft.id) is some(look) {
    look = refitted(look, original, draft)
  }
}

// Art that was inked before a detail was tracked is taken to show its first state.
fn refitted(look: Look, original: Thing, draft: Thing) -> Look {
  claim shows_the_same(look, result, original, draft)

  states = draft.details.map(detail => {
    index = original.details.find_where(it => it.id == detail.id) else return detail.start()
    look.states[index]
  })

  Look { ..look, states }
}

// Whatever a character held is left with nobody in the story. The art still has it in their hands.
pub fn remove_thing(edit series: Series, id: Str) {
  spec things = (old series).things
  claim if things.find_where(thing => thing.id == id) is some(index) {
    series.things.size == things.size - 1
      and (every kept, thing in things.without(index) {
        series.things[kept] == Thing { ..thing, first_holder: other_than(thing.first_holder, id) }
      })
      and revises_all(old series, series, (was, now) => erases(was, now, things[index]))
  } else {
    identical(series, old series)
  }

  // Art that has a prop in someone's hands can't come to pass for art of it lying loose.
  claim revises_all(old series, series, (was, now) => stays_in_hand(was, now))

  at = series.things.find_where(thing => thing.id == id) else return
  removed = series.things.remove(at)
  for edit thing in series.things { forget(edit thing.first_holder, id) }
  for edit scene in series.scenes {
    for edit panel in scene.panels { erase(edit panel, removed) }
  }
}

spec fn stays_in_hand(was: Panel, now: Panel) -> Bool {
  every prop: Id {
    if was.drawn(prop) is some(look) and look.holder is not none {
      now.drawn(prop) != Look { states: look.states }
    }
  }
}

spec fn other_than(holder: Id?, id: Str) -> Id? {
  if holder == id { none } else { holder }
}

// The panel no longer has the thing's id, even as a holder, and has all else that it had.
spec fn erases(was: Panel, now: Panel, thing: Thing) -> Bool {
  same_setup(Panel { ..now, cast: was.cast }, was)
    and now.cast == was.cast.filter(id => id != thing.id)
    and (now.inked is none) == (was.inked is none)
    and now.drawn(thing.id) is none
    and not now.handovers.has(thing.id)
    and not now.exits.has(thing.id)
    and (every id: Id {
      now.favorites.has(id) == (id != thing.id and was.favorites.has(id))
    })
    and (every id: Id {
      now.changes.get(id) == if has_detail(thing, id) { none } else { was.changes.get(id) }
    })
    and every id: Id {
      id == thing.id or (now.exits.has(id) == was.exits.has(id) and is_let_go(was, now, id, thing))
    }
}

// The prop's handover has nobody in place of this holder, and its art has just their name.
spec fn is_let_go(was: Panel, now: Panel, prop: Str, holder: Thing) -> Bool {
  now.drawn(prop) == was.drawn(prop).map(look => by_name(look, holder))
    and now.handovers.get(prop) == was.handovers.get(prop).map(it => Handover {
      from: other_than(it.from, holder.id),
      to: other_than(it.to, holder.id),
    })
}

spec fn by_name(look: Look, holder: Thing) -> Look {
  if look.holder == holder.id {
    Look { states: look.states, deleted_holder: holder.name }
  } else {
    look
  }
}

fn erase(edit panel: Panel, thing: Thing) {
  claim erases(old panel, panel, thing)

  leave_out(edit panel, thing)
  forget_holder(edit panel, thing)
}

// Takes a thing out of a panel and its art, with all that happens to it there.
fn leave_out(edit panel: Panel, thing: Thing) {
  claim forgets(old panel, panel, [thing]) and is_painted_out(old panel, panel, thing.id)
  claim same_setup(Panel { ..panel, cast: old panel.cast }, old panel)
  claim panel.cast == (old panel).cast.filter(id => id != thing.id)

  panel.cast.retain(id => id != thing.id)
  clear_events(edit panel, thing)
  clear_art(edit panel, thing.id)
}

fn forget_holder(edit panel: Panel, holder: Thing) {
  claim identical(panel, Panel { ..old panel, handovers: panel.handovers, inked: panel.inked })
  claim (panel.inked is none) == (old panel.inked is none)
  claim every prop: Id { is_let_go(old panel, panel, prop, holder) }

  for _, edit handover in panel.handovers {
    forget(edit handover.from, holder.id)
    forget(edit handover.to, holder.id)
  }

  if edit panel.inked is some(art) {
    for _, edit look in art {
      if look.holder == holder.id { (look.holder, look.deleted_holder) = (none, holder.name) }
    }
  }
}

fn forget(edit holder: Id?, id: Str) {
  if holder == id { holder = none }
}
