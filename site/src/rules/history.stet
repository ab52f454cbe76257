// The looks that a thing goes through.
import ./looks { look_at }
import ./series { Look, Panel, Thing }

// A run of appearances in which the thing looks the same.
pub data Era { look: Look, panels: List<Size> }

pub fn eras(story: [Panel], thing: Thing) -> List<Era> {
  // A panel is only shown under the look that the story gives the thing there.
  claim every era in result {
    not era.panels.is_empty() and every at in era.panels {
      at < story.size and story[at].cast.has(thing.id) and look_at(story, at, thing) == era.look
    }
  }

  // No appearance is left out, and a new era only begins when the look changes.
  claim every at, panel in story {
    not panel.cast.has(thing.id) or any era in result { era.panels.has(at) }
  }

  claim every later in 1..result.size { result[later - 1].look != result[later].look }

  var found = List<Era>()
  for at, panel in story {
    if not panel.cast.has(thing.id) { continue }
    look = look_at(story, at, thing)
    if found.last()?.look == look {
      found[found.size - 1].panels.push(at)
    } else {
      found.push(Era { look, panels: [at] })
    }
  }

  found
}
