// The ways in which the scenes and panels can be changed.
import ./edit_words {
  forgets, has_detail, has_panel, has_scene, is_painted_out, is_place_taken, only_reorders,
  position, revises, same_heading, same_setup,
}
import ./looks { look_at, only_the_past_counts }
import ./series {
  Detail, Fact, Handover, Id, Look, Panel, Place, Scene, Series, State, Thing, panel_count,
}
import ./star_lemmas { same_but_for_stars }
import ./story_lemmas {
  neighbors_swap, one_panel_changes, one_panel_more, panels_of, splits_at_scene,
}

// An edit can name something that another tab has just deleted, which is `:missing`.
pub type Refusal =
  | missing
  | changed_elsewhere
  | file_opening
  | place_taken(Place)
  | state_in_use(name: Text, place: Place)

// The panel's scene, and its position in that.
fn locate(series: Series, id: Str) -> (Size, Size) {
  claim succeeds == has_panel(series, id)
  claim if succeeds {
    result.0 < series.scenes.size
      and result.1 < series.scenes[result.0].panels.size
      and series.scenes[result.0].panels[result.1].id == id
      and position(series, id) == panel_count(series.scenes[..result.0]) + result.1
  }

  for scene_at, scene in series.scenes {
    invariant every panel in panels_of(series.scenes[..scene_at]) { panel.id != id }

    proof splits_at_scene(series.scenes, scene_at)
    if scene.panels.find_where(panel => panel.id == id) is some(at) { return (scene_at, at) }
  }

  fail Refusal.missing
}

pub fn scene_position(series: Series, id: Str) -> Size {
  series.scenes.find_where(scene => scene.id == id) else fail Refusal.missing
}

pub fn change_panel(edit series: Series, id: Str, change: fn(edit Panel) fails Refusal) {
  (scene, at) = locate(series, id)
  spec was = series.scenes
  change(edit series.scenes[scene].panels[at])
  proof one_panel_changes(was, series.scenes, scene, at)
}

// Records that the panel was drawn as its checklist now says. If the story changes afterward, this
// record is what shows that the art no longer fits.
pub fn ink(edit series: Series, id: Str) {
  claim succeeds == has_panel(old series, id)
  claim revises(old series, series, id, (was, now) => {
    now.inked is some(art)
      and identical(now, with_art(was, art))
      and every thing, _ in art { was.cast.has(thing) }
  })

  // Each thing in the panel is recorded with the look that's due.
  claim if position(old series, id) is some(at) and series.things.all_distinct(it => it.id) {
    every thing in series.things {
      if series.story()[at].cast.has(thing.id) {
        series.story()[at].drawn(thing.id) == look_at(series.story(), at, thing)
      }
    }
  }

  story = series.story()
  at = story.find_where(panel => panel.id == id) else fail Refusal.missing
  var art = Map<Id, Look>()
  for index, thing in series.things {
    invariant every drawn, _ in art { story[at].cast.has(drawn) }
    invariant if series.things.all_distinct(it => it.id) {
      every done in series.things[..index] {
        not story[at].cast.has(done.id) or art.get(done.id) == look_at(story, at, done)
      }
    }

    if story[at].cast.has(thing.id) { art[thing.id] = look_at(story, at, thing) }
  }

  prove position(series, id) == at
  spec inked = with_art(story[at], art)
  set_art(edit series, id, art)
  spec now = panels_of(series.scenes)
  prove identical(now, story.with_item_at(at, inked))
  prove every thing in series.things { look_at(now, at, thing) == look_at(story, at, thing) } by {
    only_the_past_counts(now, story, at, thing)
  }
}

// A tab that has fallen behind can ink a panel again. What was left over then goes, star and all.
spec fn with_art(panel: Panel, art: Map<Id, Look>) -> Panel {
  Panel { ..panel, inked: art, favorites: panel.favorites.filter(id => panel.cast.has(id)) }
}

fn set_art(edit series: Series, id: Str, art: Map<Id, Look>) {
  claim succeeds == has_panel(old series, id)
  claim revises(old series, series, id, (was, now) => identical(now, with_art(was, art)))

  change_panel(edit series, id, panel => {
    panel.inked = art
    panel.favorites = panel.favorites.filter(thing => panel.cast.has(thing))
  })
}

// Corrects the record of how one thing came out in a panel that's been inked, and that lists it.
pub fn record_art(edit series: Series, id: Str, thing: Str, look: Look) {
  claim succeeds
    == (position(old series, id) is some(at)
      and (old series).story()[at].inked is not none
      and (old series).story()[at].cast.has(thing))
  claim if fails { identical(series, old series) }
  claim if succeeds {
    revises(old series, series, id, (was, now) => {
      identical(now, Panel { ..was, inked: now.inked }) and every other: Id {
        now.drawn(other) == if other == thing { some(look) } else { was.drawn(other) }
      }
    })
  }

  change_panel(edit series, id, panel => {
    if not panel.cast.has(thing) { fail Refusal.missing }
    if edit panel.inked is some(art) { art[thing] = look } else { fail Refusal.missing }
  })
}

// Records that the art has been redrawn without a thing that was taken off the panel's list. If
// another tab has put it back meanwhile, it stays.
pub fn paint_out(edit series: Series, id: Str, thing: Str) {
  claim succeeds == has_panel(old series, id)
  claim revises(old series, series, id, (was, now) => {
    identical(now, Panel { ..was, inked: now.inked, favorites: now.favorites })
      and if was.cast.has(thing) { identical(now, was) } else { is_painted_out(was, now, thing) }
  })

  change_panel(edit series, id, panel => {
    if not panel.cast.has(thing) { clear_art(edit panel, thing) }
  })
}

pub fn return_to_pencil(edit series: Series, id: Str) {
  claim succeeds == has_panel(old series, id)
  claim revises(old series, series, id, (was, now) => {
    identical(now, Panel { ..was, inked: none, favorites: [] })
  })

  change_panel(edit series, id, panel => {
    panel.inked = none
    panel.favorites.clear()
  })
}

// Sets or clears one thing's star in a panel that's been inked, and that lists it.
pub fn set_favorite(edit series: Series, id: Str, thing: Str, is_favorite: Bool) {
  claim succeeds
    == (position(old series, id) is some(at)
      and (old series).story()[at].inked is not none
      and (old series).story()[at].cast.has(thing))
  claim if fails { identical(series, old series) }
  claim if succeeds {
    revises(old series, series, id, (was, now) => {
      identical(now, Panel { ..was, favorites: now.favorites }) and every other: Id {
        now.favorites.has(other)
          == if other == thing { is_favorite } else { was.favorites.has(other) }
      }
    })
  }

  // So it changes no art, and by star_lemmas no checklist, link or contradiction.
  claim same_but_for_stars((old series).story(), series.story())

  change_panel(edit series, id, panel => {
    if not panel.is_inked() or not panel.cast.has(thing) { fail Refusal.missing }
    panel.favorites.retain(other => other != thing)
    if is_favorite { panel.favorites.push(thing) }
  })
}

pub fn set_scan(edit series: Series, id: Str, scan: Id?) {
  claim succeeds == has_panel(old series, id)
  claim revises(old series, series, id, (was, now) => identical(now, Panel {
    ..was,
    picture: scan,
  }))

  change_panel(edit series, id, panel => panel.picture = scan)
}

pub fn tick(edit series: Series, id: Str, fact: Fact, is_ticked: Bool) {
  claim succeeds == has_panel(old series, id)
  claim revises(old series, series, id, (was, now) => {
    identical(now, Panel { ..was, ticked: now.ticked }) and every other: Fact {
      now.ticked.has(other) == if other == fact { is_ticked } else { was.ticked.has(other) }
    }
  })

  change_panel(edit series, id, panel => {
    panel.ticked.retain(other => other != fact)
    if is_ticked { panel.ticked.push(fact) }
  })
}

// Adds a scene at the end of the story, or renames the one that has this id.
pub fn put_scene(edit series: Series, id: Str, title: Str, time: Str) {
  spec was = (old series).scenes
  claim identical(series, Series { ..old series, scenes: series.scenes })
  claim if was.find_where(scene => scene.id == id) is some(at) {
    identical(series.scenes, was.with_item_at(at, Scene { ..was[at], title, time }))
  } else {
    identical(series.scenes, was + [Scene { id, title, time }])
  }

  if edit series.scenes.first_where(scene => scene.id == id) is some(scene) {
    (scene.title, scene.time) = (title, time)
  } else {
    series.scenes.push(Scene { id, title, time })
  }
}

// Its panels go with it.
pub fn remove_scene(edit series: Series, id: Str) {
  claim identical(series, Series { ..old series, scenes: series.scenes })
  claim identical(series.scenes, (old series).scenes.filter(scene => scene.id != id))

  series.scenes.retain(scene => scene.id != id)
}

// Swaps a scene with the one before it in the story, or with the one after.
pub fn shift_scene(edit series: Series, id: Str, is_earlier: Bool) {
  spec was = (old series).scenes
  claim succeeds == has_scene(old series, id)
  claim only_reorders(old series, series)
  claim if was.find_where(scene => scene.id == id) is some(from) {
    to = if is_earlier { max(from - 1, 0) } else { min(from + 1, was.size - 1) }
    identical(series.scenes, was.with_item_at(from, was[to]).with_item_at(to, was[from]))
  } else {
    identical(series.scenes, was)
  }

  at = scene_position(series, id)
  other = if is_earlier { Int(at) - 1 } else { Int(at) + 1 }
  if 0 <= other < series.scenes.size {
    series.scenes.swap(at, other)
    proof neighbors_swap(was, series.scenes, min(at, other))
  }
}

// Moves a panel in story time, to just before another in this scene, or else to the scene's end.
pub fn move_panel(edit series: Series, id: Str, scene: Str, before: Id?) {
  spec was = (old series).scenes
  claim succeeds == (has_panel(old series, id) and has_scene(old series, scene))
  claim if fails { identical(series, old series) }
  claim only_reorders(old series, series)

  // The other panels keep their scenes and their order.
  claim series.scenes.size == was.size and every at, now in series.scenes {
    same_heading(was[at], now)
      and identical(now.panels.filter(it => it.id != id), was[at].panels.filter(it => it.id != id))
  }

  // It lands where it was sent.
  claim if succeeds and was.find_where(it => it.id == scene) is some(at) {
    panels = series.scenes[at].panels
    if before is some(next) and next != id and was[at].panels.any(it => it.id == next) {
      any index in 1..panels.size { panels[index - 1].id == id and panels[index].id == next }
    } else {
      panels.last()?.id == id or (before == id and panels.any(it => it.id == id))
    }
  }

  target = scene_position(series, scene)
  (source, at) = locate(series, id)
  moved = series.scenes[source].panels.remove(at)
  spec lifted = series.scenes
  proof one_panel_more(lifted, was, source, at)
  prove identical(
    lifted[source].panels.filter(it => it.id != id),
    was[source].panels.filter(it => it.id != id),
  )
  edit panels = series.scenes[target].panels
  landing = panels.find_where(panel => before == panel.id) else panels.size
  panels.insert(landing, moved)
  prove identical(panels.without(landing), lifted[target].panels) and panels[landing].id == id
  prove identical(panels.filter(it => it.id != id), lifted[target].panels.filter(it => it.id != id))
  proof one_panel_more(lifted, series.scenes, target, landing)
}

// Adds a panel at the end of a scene.
pub fn add_panel(edit series: Series, scene: Str, panel: Panel) {
  spec was = (old series).scenes
  claim succeeds == (has_scene(old series, scene) and not is_place_taken(old series, panel))
  claim if fails { identical(series, old series) }
  claim identical(series, Series { ..old series, scenes: series.scenes })
  claim if succeeds and was.find_where(it => it.id == scene) is some(at) {
    identical(series.scenes[at].panels, was[at].panels + [panel])
      and identical(series.scenes, was.with_item_at(at, Scene {
        ..was[at],
        panels: series.scenes[at].panels,
      }))
  }

  check_place_is_free(series, panel)
  at = scene_position(series, scene)
  series.scenes[at].panels.push(panel)
}

// Takes a panel's place, words, staging and cast from the draft. It keeps its art, and its changes
// apart from those of a thing that has left the cast. It only moves if the scene is another one.
pub fn revise_panel(edit series: Series, scene: Str, draft: Panel) {
  spec absent = (old series).things.filter(thing => not draft.cast.has(thing.id))
  claim succeeds
    == (has_panel(old series, draft.id)
      and has_scene(old series, scene)
      and not is_place_taken(old series, draft))
  claim if fails { identical(series, old series) }
  claim if succeeds {
    revises(
      sent_to(old series, draft.id, scene),
      series,
      draft.id,
      (was, now) => is_redrafted(was, now, draft, absent),
    )
  }

  // No edit of the list changes what the art is recorded to show.
  claim if succeeds {
    revises(
      sent_to(old series, draft.id, scene),
      series,
      draft.id,
      (was, now) => identical(now.inked, was.inked),
    )
  }

  check_place_is_free(series, draft)
  if series.scene_of(draft.id)?.id != scene { move_panel(edit series, draft.id, scene, none) }
  redraft(edit series, draft)
}

// The series once the panel is in that scene.
spec fn sent_to(series: Series, id: Str, scene: Str) -> Series {
  if series.scene_of(id)?.id == scene { return series }
  var moved = series
  move_panel(edit moved, id, scene, none) catch _ { return series }
  moved
}

spec fn is_redrafted(was: Panel, now: Panel, draft: Panel, absent: [Thing]) -> Bool {
  same_setup(now, Panel { ..draft, picture: was.picture, ticked: was.ticked })
    and forgets(was, now, absent)
    and identical(now.inked, was.inked)
    and now.favorites == was.favorites
}

fn redraft(edit series: Series, draft: Panel) {
  spec leavers = (old series).things.filter(thing => not draft.cast.has(thing.id))
  claim succeeds == has_panel(old series, draft.id)
  claim revises(old series, series, draft.id, (was, now) => is_redrafted(was, now, draft, leavers))

  absent = series.things.filter(thing => not draft.cast.has(thing.id))
  change_panel(edit series, draft.id, panel => take_draft(edit panel, draft, absent))
}

fn take_draft(edit panel: Panel, draft: Panel, absent: [Thing]) {
  claim panel.id == old panel.id
  claim if panel.id == draft.id { is_redrafted(old panel, panel, draft, absent) }

  for thing in absent { clear_events(edit panel, thing) }

  (panel.place, panel.cast) = (draft.place, draft.cast)
  (panel.caption, panel.dialogue) = (draft.caption, draft.dialogue)
  (panel.shot, panel.effect) = (draft.shot, draft.effect)
}

// All that happens to one thing in one panel. A state that its detail doesn't have yet is added.
pub data Events {
  states: Map<Id, State> = Map(),
  handover: Handover? = none,
  is_exit: Bool = false,
}

// These take the place of what was recorded for the thing in that panel.
pub fn record_events(edit series: Series, id: Str, thing_id: Str, events: Events) {
  spec things = (old series).things
  spec found = things.find_where(thing => thing.id == thing_id)
  claim succeeds == (has_panel(old series, id) and found is not none)
  claim if fails { identical(series, old series) }
  claim if succeeds and found is some(index) {
    revises(
      old series,
      Series { ..series, things },
      id,
      (was, now) => records(was, now, things[index], events),
    )
      and series.things.size == things.size
      and identical(series.things, things.with_item_at(index, series.things[index]))
      and gains_states(things[index], series.things[index], events)
  }

  at = series.things.find_where(thing => thing.id == thing_id) else fail Refusal.missing
  thing = copy series.things[at]
  change_panel(edit series, id, panel => set_events(edit panel, thing, events))
  add_states(edit series.things[at], events)
}

// The panel has these events for the thing, and those that it had for any other. Its art is as it
// was, so it's flagged if it no longer fits.
spec fn records(was: Panel, now: Panel, thing: Thing, events: Events) -> Bool {
  same_setup(now, was)
    and identical(now.inked, was.inked)
    and now.favorites == was.favorites
    and (every id: Id {
      now.changes.get(id)
        == if events.states.get(id) is some(state) {
          some(state.id)
        } else if has_detail(thing, id) {
          none
        } else {
          was.changes.get(id)
        }
    })
    and every id: Id {
      if id == thing.id {
        now.handovers.get(id) == events.handover and now.exits.has(id) == events.is_exit
      } else {
        now.handovers.get(id) == was.handovers.get(id) and now.exits.has(id) == was.exits.has(id)
      }
    }
}

// A new state goes after the others, so each detail still begins the story as it did.
spec fn gains_states(was: Thing, now: Thing, events: Events) -> Bool {
  now == Thing { ..was, details: now.details }
    and now.details.size == was.details.size
    and every index, detail in was.details {
      states = now.details[index].states
      now.details[index] == Detail { ..detail, states }
        and if events.states.get(detail.id) is some(state)
            and detail.states.all(it => it.id != state.id) {
              states == detail.states + [state]
            } else {
              states == detail.states
            }
    }
}

fn set_events(edit panel: Panel, thing: Thing, events: Events) {
  claim records(old panel, panel, thing, events)

  clear_events(edit panel, thing)
  spec cleared = panel.changes
  for detail, state in events.states {
    invariant every id: Id {
      panel.changes.get(id)
        == if events.states.get(id) is some(it) and not _rest.has(id) {
          some(it.id)
        } else {
          cleared.get(id)
        }
    }

    panel.changes[detail] = state.id
  }

  if events.handover is some(handover) { panel.handovers[thing.id] = handover }
  if events.is_exit { panel.exits.push(thing.id) }
}

fn add_states(edit thing: Thing, events: Events) {
  claim gains_states(old thing, thing, events)

  for edit detail in thing.details {
    state = events.states.get(detail.id) else continue
    if detail.state(state.id) is none { detail.states = detail.states + [state] }
  }
}

pub fn remove_panel(edit series: Series, id: Str) {
  spec was = (old series).scenes
  claim identical(series, Series { ..old series, scenes: series.scenes })
  claim series.scenes.size == was.size and every at, now in series.scenes {
    same_heading(was[at], now) and identical(now.panels, was[at].panels.filter(it => it.id != id))
  }

  for edit scene in series.scenes { scene.panels.retain(panel => panel.id != id) }
}

fn check_place_is_free(series: Series, panel: Panel) {
  if series.story().any(other => other.place == panel.place and other.id != panel.id) {
    fail Refusal.place_taken(panel.place)
  }
}

// Takes a thing out of a panel and its art, with all that happens to it there.
pub fn leave_out(edit panel: Panel, thing: Thing) {
  claim forgets(old panel, panel, [thing]) and is_painted_out(old panel, panel, thing.id)
  claim same_setup(Panel { ..panel, cast: old panel.cast }, old panel)
  claim panel.cast == (old panel).cast.filter(id => id != thing.id)

  panel.cast.retain(id => id != thing.id)
  clear_events(edit panel, thing)
  clear_art(edit panel, thing.id)
}

fn clear_art(edit panel: Panel, thing: Str) {
  if edit panel.inked is some(art) { art.retain((id, _) => id != thing) }
  panel.favorites.retain(id => id != thing)
}

fn clear_events(edit panel: Panel, thing: Thing) {
  panel.exits.retain(id => id != thing.id)
  panel.changes.retain((detail, _) => thing.detail(detail) is none)
  panel.handovers.retain((prop, _) => prop != thing.id)
}
