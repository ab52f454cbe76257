// Which finished panels an assistant can copy from.
import ./looks { exit_in, has_ended, look_at }
import ./series { Panel, Thing }

// The other panels that show the thing just as this one should. Its favorites come first, and
// then the rest, each with the nearest in the story first.
pub fn references(story: [Panel], at: Size, thing: Thing) -> List<Size> {
  require at < story.size
  spec needed = look_at(story, at, thing)
  claim every other in result {
    other < story.size
      and other != at
      and story[other].cast.has(thing.id)
      and look_at(story, other, thing) == needed
  }

  // Copying from a reference can't spread a mistake, since its art was recorded as what's needed.
  claim every other in result {
    story[other].inked is some(art) and art.get(thing.id) == needed
  }

  // The dead are never copied for the living, nor the living for the dead.
  claim every other in result {
    has_ended(story, other, thing.id) == has_ended(story, at, thing.id)
  }

  // No match is held back.
  claim every other in 0..story.size {
    if is_match(story, at, other, thing) { result.has(other) }
  }

  // Each is offered once, and in its turn.
  claim result.all_distinct(other => other)
  claim every later in 0..result.size {
    every earlier in 0..later { outranks(story, at, result[earlier], result[later], thing) }
  }

  wanted = look_at(story, at, thing)
  end = exit_in(story, thing.id) else story.size
  var found = List<Size>()
  for other, panel in story {
    invariant found.all_distinct(it => it) and every it in found { it < other }
    invariant every seen in 0..other {
      if is_match(story, at, seen, thing) { found.has(seen) }
    }

    if other == at or not panel.cast.has(thing.id) or (other < end) != (at < end) { continue }
    if panel.drawn(thing.id) == wanted and look_at(story, other, thing) == wanted {
      found.push(other)
    }
  }

  found.sort_by(other => (not story[other].favorites.has(thing.id), (Int(other) - at).abs(), other))
  found
}

// A favorite beats any other, however far away it is. Failing that the nearer wins, or the earlier.
spec fn outranks(story: [Panel], at: Size, a: Size, b: Size, thing: Thing) -> Bool {
  require a < story.size and b < story.size

  if story[a].favorites.has(thing.id) != story[b].favorites.has(thing.id) {
    story[a].favorites.has(thing.id)
  } else if (a - at).abs() != (b - at).abs() {
    (a - at).abs() < (b - at).abs()
  } else {
    a < b
  }
}

spec fn is_match(story: [Panel], at: Size, other: Size, thing: Thing) -> Bool {
  require at < story.size and other < story.size

  other != at
    and story[other].cast.has(thing.id)
    and story[other].drawn(thing.id) == look_at(story, at, thing)
    and look_at(story, other, thing) == look_at(story, at, thing)
    and has_ended(story, other, thing.id) == has_ended(story, at, thing.id)
}
