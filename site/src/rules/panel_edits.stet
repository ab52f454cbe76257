// The ways in which a panel can be moved, added, revised or removed.
import ./edit_words {
  forgets, has_panel, has_scene, is_place_taken, only_reorders, revises, same_heading, same_setup,
}
import ./edits { Refusal, change_panel, scene_position }
import ./event_edits { clear_events }
import ./series { Id, Panel, Scene, Series, Thing }
import ./story_lemmas { one_panel_more }

// Moves a panel in story time, to just before another in this scene, or else to the scene's end.
pub fn move_panel(edit series: Series, id: Str, scene: Str, before: Id?) {
  spec was = (old series).scenes
  claim succeeds == (has_panel(old series, id) and has_scene(old series, scene))
  claim if fails { identical(series, old series) }
  claim only_reorders(old series, series)

  // The other panels keep their scenes and their order.
  claim series.scenes.size == was.size and every at, now in series.scenes {
    same_heading(was[at], now)
      and identical(now.panels.filter(it => it.id != id), was[at].panels.filter(it => it.id != id))
  }

  // It lands where it was sent.
  claim if succeeds and was.find_where(it => it.id == scene) is some(at) {
    panels = series.scenes[at].panels
    if before is some(next) and next != id and was[at].panels.any(it => it.id == next) {
      any index in 1..panels.size { panels[index - 1].id == id and panels[index].id == next }
    } else {
      panels.last()?.id == id or (before == id and panels.any(it => it.id == id))
    }
  }

  target = scene_position(series, scene)
  (source, at) = series.locate(id) else fail Refusal.missing
  moved = series.scenes[source].panels.remove(at)
  spec lifted = series.scenes
  proof one_panel_more(lifted, was, source, at)
  prove identical(
    lifted[source].panels.filter(it => it.id != id),
    was[source].panels.filter(it => it.id != id),
  )
  edit panels = series.scenes[target].panels
  landing = panels.find_where(panel => before == panel.id) else panels.size
  panels.insert(landing, moved)
  prove identical(panels.without(landing), lifted[target].panels) and panels[landing].id == id
  prove identical(panels.filter(it => it.id != id), lifted[target].panels.filter(it => it.id != id))
  proof one_panel_more(lifted, series.scenes, target, landing)
}

// Adds a panel at the end of a scene.
pub fn add_panel(edit series: Series, scene: Str, panel: Panel) {
  spec was = (old series).scenes
  claim succeeds == (has_scene(old series, scene) and not is_place_taken(old series, panel))
  claim if fails { identical(series, old series) }
  claim identical(series, Series { ..old series, scenes: series.scenes })
  claim if succeeds and was.find_where(it => it.id == scene) is some(at) {
    identical(series.scenes[at].panels, was[at].panels + [panel])
      and identical(series.scenes, was.with_item_at(at, Scene {
        ..was[at],
        panels: series.scenes[at].panels,
      }))
  }

  check_place_is_free(series, panel)
  at = scene_position(series, scene)
  series.scenes[at].panels.push(panel)
}

// Takes a panel's place, words, staging and cast from the draft. It keeps its art, and its changes
// apart from those of a thing that has left the cast. It only moves if the scene is another one.
pub fn revise_panel(edit series: Series, scene: Str, draft: Panel) {
  spec absent = (old series).things.filter(thing => not draft.cast.has(thing.id))
  claim succeeds
    == (has_panel(old series, draft.id)
      and has_scene(old series, scene)
      and not is_place_taken(old series, draft))
  claim if fails { identical(series, old series) }
  claim if succeeds {
    revises(
      sent_to(old series, draft.id, scene),
      series,
      draft.id,
      (was, now) => is_redrafted(was, now, draft, absent),
    )
  }

  check_place_is_free(series, draft)
  if series.scene_of(draft.id)?.id != scene { move_panel(edit series, draft.id, scene, none) }
  redraft(edit series, draft)
}

// The series once the panel is in that scene.
spec fn sent_to(series: Series, id: Str, scene: Str) -> Series {
  if series.scene_of(id)?.id == scene { return series }
  var moved = series
  move_panel(edit moved, id, scene, none) catch _ { return series }
  moved
}

// No edit of the list changes what the art is recorded to show.
spec fn is_redrafted(was: Panel, now: Panel, draft: Panel, absent: [Thing]) -> Bool {
  same_setup(now, Panel { ..draft, picture: was.picture, ticked: was.ticked })
    and forgets(was, now, absent)
    and identical(now.inked, was.inked)
    and now.favorites == was.favorites
}

fn redraft(edit series: Series, draft: Panel) {
  spec leavers = (old series).things.filter(thing => not draft.cast.has(thing.id))
  claim succeeds == has_panel(old series, draft.id)
  claim revises(old series, series, draft.id, (was, now) => is_redrafted(was, now, draft, leavers))

  absent = series.things.filter(thing => not draft.cast.has(thing.id))
  change_panel(edit series, draft.id, panel => take_draft(edit panel, draft, absent))
}

fn take_draft(edit panel: Panel, draft: Panel, absent: [Thing]) {
  claim panel.id == old panel.id
  claim if panel.id == draft.id { is_redrafted(old panel, panel, draft, absent) }

  for thing in absent { clear_events(edit panel, thing) }

  (panel.place, panel.cast) = (draft.place, draft.cast)
  (panel.caption, panel.dialogue) = (draft.caption, draft.dialogue)
  (panel.shot, panel.effect) = (draft.shot, draft.effect)
}

pub fn remove_panel(edit series: Series, id: Str) {
  spec was = (old series).scenes
  claim identical(series, Series { ..old series, scenes: series.scenes })
  claim series.scenes.size == was.size and every at, now in series.scenes {
    same_heading(was[at], now) and identical(now.panels, was[at].panels.filter(it => it.id != id))
  }

  for edit scene in series.scenes { scene.panels.retain(panel => panel.id != id) }
}

fn check_place_is_free(series: Series, panel: Panel) {
  if series.story().any(other => other.place == panel.place and other.id != panel.id) {
    fail Refusal.place_taken(panel.place)
  }
}
