// The ways in which what happens in a panel can be changed: injuries, repairs, handovers and ends.
import ./edit_words { has_detail, has_panel, revises, same_setup }
import ./edits { Refusal, change_panel }
import ./series { Detail, Handover, Id, Panel, Series, State, Thing }

// All that happens to one thing in one panel. A state that its detail doesn't have yet is added.
pub data Events {
  states: Map<Id, State> = Map(),
  handover: Handover? = none,
  is_exit: Bool = false,
}

// These take the place of what was recorded for the thing in that panel.
pub fn record_events(edit series: Series, id: Str, thing_id: Str, events: Events) {
  spec things = (old series).things
  spec found = things.find_where(thing => thing.id == thing_id)
  claim succeeds == (has_panel(old series, id) and found is not none)
  claim if fails { identical(series, old series) }
  claim if succeeds and found is some(index) {
    revises(
      old series,
      Series { ..series, things },
      id,
      (was, now) => records(was, now, things[index], events),
    )
      and series.things.size == things.size
      and identical(series.things, things.with_item_at(index, series.things[index]))
      and gains_states(things[index], series.things[index], events)
  }

  at = series.things.find_where(thing => thing.id == thing_id) else fail Refusal.missing
  thing = copy series.things[at]
  change_panel(edit series, id, panel => set_events(edit panel, thing, events))
  add_states(edit series.things[at], events)
}

// The panel has these events for the thing, and those that it had for any other. Its art is as it
// was, so it's flagged if it no longer fits.
spec fn records(was: Panel, now: Panel, thing: Thing, events: Events) -> Bool {
  same_setup(now, was)
    and identical(now.inked, was.inked)
    and now.favorites == was.favorites
    and (every id: Id {
      now.changes.get(id)
        == if events.states.get(id) is some(state) {
          some(state.id)
        } else if has_detail(thing, id) {
          none
        } else {
          was.changes.get(id)
        }
    })
    and every id: Id {
      if id == thing.id {
        now.handovers.get(id) == events.handover and now.exits.has(id) == events.is_exit
      } else {
        now.handovers.get(id) == was.handovers.get(id) and now.exits.has(id) == was.exits.has(id)
      }
    }
}

// A new state goes after the others, so each detail still begins the story as it did.
spec fn gains_states(was: Thing, now: Thing, events: Events) -> Bool {
  now == Thing { ..was, details: now.details }
    and now.details.size == was.details.size
    and every index, detail in was.details {
      states = now.details[index].states
      now.details[index] == Detail { ..detail, states }
        and if events.states.get(detail.id) is some(state)
            and detail.states.all(it => it.id != state.id) {
              states == detail.states + [state]
            } else {
              states == detail.states
            }
    }
}

fn set_events(edit panel: Panel, thing: Thing, events: Events) {
  claim records(old panel, panel, thing, events)

  clear_events(edit panel, thing)
  spec cleared = panel.changes
  for detail, state in events.states {
    invariant every id: Id {
      panel.changes.get(id)
        == if events.states.get(id) is some(it) and not _rest.has(id) {
          some(it.id)
        } else {
          cleared.get(id)
        }
    }

    panel.changes[detail] = state.id
  }

  if events.handover is some(handover) { panel.handovers[thing.id] = handover }
  if events.is_exit { panel.exits.push(thing.id) }
}

pub fn clear_events(edit panel: Panel, thing: Thing) {
  panel.exits.retain(id => id != thing.id)
  panel.changes.retain((detail, _) => thing.detail(detail) is none)
  panel.handovers.retain((prop, _) => prop != thing.id)
}

fn add_states(edit thing: Thing, events: Events) {
  claim gains_states(old thing, thing, events)

  for edit detail in thing.details {
    state = events.states.get(detail.id) else continue
    if detail.state(state.id) is none { detail.states = detail.states + [state] }
  }
}
