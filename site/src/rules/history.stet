// The looks that a thing goes through.
import ./looks { look_at }
import ./series { Look, Panel, Thing }

// A run of appearances in which the thing looks the same.
pub data Era { look: Look, panels: List<Size> }

pub fn eras(story: [Panel], thing: Thing) -> List<Era> {
  var found = List<Era>()
  for at, panel in story {
    if not panel.cast.has(thing.id) { continue }
    look = look_at(story, at, thing)
    if found.last()?.look == look {
      found[found.size - 1].panels.push(at)
    } else {
      found.push(Era { look, panels: [at] })
    }
  }

  found
}
