// The ways in which a series can be changed.
import ./looks { look_at }
import ./series { Fact, Id, Look, Panel, Scene, Series }

// An edit can name something that another tab has just deleted, which is `:missing`.
pub type Refusal = missing

// The panel's scene, and its position in that.
fn locate(series: Series, id: Str) -> (Size, Size) {
  for scene_at, scene in series.scenes {
    if scene.panels.find_where(panel => panel.id == id) is some(at) { return (scene_at, at) }
  }

  fail Refusal.missing
}

fn scene_position(series: Series, id: Str) -> Size {
  series.scenes.find_where(scene => scene.id == id) else fail Refusal.missing
}

fn change_panel(edit series: Series, id: Str, change: fn(edit Panel)) {
  (scene, at) = locate(series, id)
  change(edit series.scenes[scene].panels[at])
}

// Records that the panel was drawn as its checklist now says. If the story changes afterward, this
// record is what shows that the art no longer fits.
pub fn ink(edit series: Series, id: Str) {
  story = series.story()
  at = story.find_where(panel => panel.id == id) else fail Refusal.missing
  var art = Map<Id, Look>()
  for thing in series.things {
    if story[at].cast.has(thing.id) { art[thing.id] = look_at(story, at, thing) }
  }

  change_panel(edit series, id, panel => panel.inked = art)
}

// Corrects the record of how one thing came out in a panel that's been inked.
pub fn record_art(edit series: Series, id: Str, thing: Str, look: Look) {
  (scene, at) = locate(series, id)
  if edit series.scenes[scene].panels[at].inked is some(art) {
    art[thing] = look
  } else {
    fail Refusal.missing
  }
}

pub fn return_to_pencil(edit series: Series, id: Str) {
  change_panel(edit series, id, panel => panel.inked = none)
}

pub fn tick(edit series: Series, id: Str, fact: Fact, is_ticked: Bool) {
  change_panel(edit series, id, panel => {
    panel.ticked.retain(other => other != fact)
    if is_ticked { panel.ticked.push(fact) }
  })
}

// Adds a scene at the end of the story, or renames the one that has this id.
pub fn put_scene(edit series: Series, id: Str, title: Str, time: Str) {
  if edit series.scenes.first_where(scene => scene.id == id) is some(scene) {
    (scene.title, scene.time) = (title, time)
  } else {
    series.scenes.push(Scene { id, title, time })
  }
}

// Its panels go with it.
pub fn remove_scene(edit series: Series, id: Str) { series.scenes.retain(scene => scene.id != id) }

// Swaps a scene with the one before it in the story, or with the one after.
pub fn shift_scene(edit series: Series, id: Str, is_earlier: Bool) {
  at = scene_position(series, id)
  other = if is_earlier { Int(at) - 1 } else { Int(at) + 1 }
  if 0 <= other < series.scenes.size { series.scenes.swap(at, other) }
}

// Moves a panel in story time, to just before another in this scene, or else to the scene's end.
pub fn move_panel(edit series: Series, id: Str, scene: Str, before: Id?) {
  target = scene_position(series, scene)
  (source, at) = locate(series, id)
  moved = series.scenes[source].panels.remove(at)
  edit panels = series.scenes[target].panels
  panels.insert(panels.find_where(panel => before == panel.id) else panels.size, moved)
}
