// What the edits of a series share. They're in art_edits, scene_edits, panel_edits, event_edits and
// cast_edits.
import ./series { Panel, Place, Series }
import ./story_lemmas { one_panel_changes }

// An edit can name something that another tab has just deleted, which is `:missing`.
pub type Refusal =
  | missing
  | changed_elsewhere
  | file_opening
  | place_taken(Place)
  | state_in_use(name: Text, place: Place)

pub fn scene_position(series: Series, id: Str) -> Size {
  series.scenes.find_where(scene => scene.id == id) else fail Refusal.missing
}

pub fn change_panel(edit series: Series, id: Str, change: fn(edit Panel) fails Refusal) {
  (scene, at) = series.locate(id) else fail Refusal.missing
  spec was = series.scenes
  change(edit series.scenes[scene].panels[at])
  proof one_panel_changes(was, series.scenes, scene, at)
}
