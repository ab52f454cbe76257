// What the edits of a series share. They're in art_edits, scene_edits, panel_edits, event_edits and
// cast_edits.
import ./edit_words { has_panel, position }
import ./series { Panel, Place, Series, panel_count }
import ./story_lemmas { one_panel_changes, panels_of, splits_at_scene }

// An edit can name something that another tab has just deleted, which is `:missing`.
pub type Refusal =
  | missing
  | changed_elsewhere
  | file_opening
  | place_taken(Place)
  | state_in_use(name: Text, place: Place)

// The panel's scene, and its position in that.
pub fn locate(series: Series, id: Str) -> (Size, Size) {
  claim succeeds == has_panel(series, id)
  claim if succeeds {
    result.0 < series.scenes.size
      and result.1 < series.scenes[result.0].panels.size
      and series.scenes[result.0].panels[result.1].id == id
      and position(series, id) == panel_count(series.scenes[..result.0]) + result.1
  }

  for scene_at, scene in series.scenes {
    invariant every panel in panels_of(series.scenes[..scene_at]) { panel.id != id }

    proof splits_at_scene(series.scenes, scene_at)
    if scene.panels.find_where(panel => panel.id == id) is some(at) { return (scene_at, at) }
  }

  fail Refusal.missing
}

pub fn scene_position(series: Series, id: Str) -> Size {
  series.scenes.find_where(scene => scene.id == id) else fail Refusal.missing
}

pub fn change_panel(edit series: Series, id: Str, change: fn(edit Panel) fails Refusal) {
  (scene, at) = locate(series, id)
  spec was = series.scenes
  change(edit series.scenes[scene].panels[at])
  proof one_panel_changes(was, series.scenes, scene, at)
}
