// The looks that a thing goes through.
import ./looks { Life, exit_in, has_ended, look_at }
import ./series { Look, Panel, Thing }

// A run of appearances in which the thing looks the same, all on one side of its end.
pub data Era { look: Look, life: Life, panels: List<Size> }

pub fn eras(story: [Panel], thing: Thing) -> List<Era> {
  // A panel is only shown under the look that the story gives the thing there.
  claim every era in result {
    not era.panels.is_empty() and every at in era.panels {
      at < story.size and story[at].cast.has(thing.id) and look_at(story, at, thing) == era.look
    }
  }

  // No era reaches across the thing's end, and each says which side it's on.
  claim every era in result {
    every at in era.panels {
      at < story.size and (era.life == :ended) == has_ended(story, at, thing.id)
    }
  }

  // No appearance is left out, and a new era only begins when the look changes or the thing ends.
  claim every at, panel in story {
    not panel.cast.has(thing.id) or any era in result { era.panels.has(at) }
  }

  claim every later in 1..result.size {
    result[later - 1].look != result[later].look or result[later - 1].life != result[later].life
  }

  end = exit_in(story, thing.id) else story.size
  var found = List<Era>()
  for at, panel in story {
    if not panel.cast.has(thing.id) { continue }
    look = look_at(story, at, thing)
    life: Life = if at < end { :before_end } else { :ended }
    if found.last()?.look == look and found.last()?.life == life {
      found[found.size - 1].panels.push(at)
    } else {
      found.push(Era { look, life, panels: [at] })
    }
  }

  found
}
