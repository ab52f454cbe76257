// The ways in which a series can be changed.
import ./looks { look_at }
import ./series { Fact, Id, Look, Panel, Series }

// An edit can name something that another tab has just deleted, which is `:missing`.
pub type Refusal = missing

// The panel's scene, and its position in that.
fn locate(series: Series, id: Str) -> (Size, Size) {
  for scene_at, scene in series.scenes {
    if scene.panels.find_where(panel => panel.id == id) is some(at) { return (scene_at, at) }
  }

  fail Refusal.missing
}

fn change_panel(edit series: Series, id: Str, change: fn(edit Panel)) {
  (scene, at) = locate(series, id)
  change(edit series.scenes[scene].panels[at])
}

// Records that the panel was drawn as its checklist now says. If the story changes afterward, this
// record is what shows that the art no longer fits.
pub fn ink(edit series: Series, id: Str) {
  story = series.story()
  at = story.find_where(panel => panel.id == id) else fail Refusal.missing
  var art = Map<Id, Look>()
  for thing in series.things {
    if story[at].cast.has(thing.id) { art[thing.id] = look_at(story, at, thing) }
  }

  change_panel(edit series, id, panel => panel.inked = art)
}

// Corrects the record of how one thing came out in a panel that's been inked.
pub fn record_art(edit series: Series, id: Str, thing: Str, look: Look) {
  (scene, at) = locate(series, id)
  if edit series.scenes[scene].panels[at].inked is some(art) {
    art[thing] = look
  } else {
    fail Refusal.missing
  }
}

pub fn return_to_pencil(edit series: Series, id: Str) {
  change_panel(edit series, id, panel => panel.inked = none)
}

pub fn tick(edit series: Series, id: Str, fact: Fact, is_ticked: Bool) {
  change_panel(edit series, id, panel => {
    panel.ticked.retain(other => other != fact)
    if is_ticked { panel.ticked.push(fact) }
  })
}
