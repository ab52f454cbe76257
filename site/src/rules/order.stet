// The two orders that panels come in, and the links between a thing's appearances in each.
import ./series { Id, Panel }

pub table Order | label: Str {
  story         | "Story order"
  reading       | "Reading order"
}

// The position breaks ties, so that no two panels are level in either order.
fn rank(story: [Panel], order: Order, at: Size) -> (Int, Int, Int, Int) {
  place = story[at].place
  match order {
    :story => (0, 0, 0, at)
    :reading => (place.chapter, place.page, place.number, at)
  }
}

pub fn is_before(story: [Panel], order: Order, a: Size, b: Size) -> Bool {
  require a < story.size and b < story.size
  spec first = story[a].place
  spec second = story[b].place
  claim if order == :story { result == (a < b) }
  claim if order == :reading and first != second {
    result
      == if first.chapter != second.chapter {
        first.chapter < second.chapter
      } else if first.page != second.page {
        first.page < second.page
      } else {
        first.number < second.number
      }
  }

  rank(story, order, a) < rank(story, order, b)
}

// The positions of all the panels, in this order.
pub fn route(story: [Panel], order: Order) -> List<Size> {
  claim result.size == story.size and every at in 0..story.size { result.has(at) }
  claim every at in result { at < story.size }
  claim every later in 0..result.size {
    every earlier in 0..later { is_before(story, order, result[earlier], result[later]) }
  }

  var positions = List<Size>.filled_by(story.size, at => at)
  positions.sort_by(at => rank(story, order, at))
  positions
}

pub fn previous_appearance(story: [Panel], order: Order, at: Size, thing: Str) -> Size? {
  require at < story.size
  claim if result is some(found) {
    found < story.size and story[found].cast.has(thing) and is_before(story, order, found, at)
  }

  // No appearance is skipped.
  claim every other in 0..story.size {
    if story[other].cast.has(thing) and is_before(story, order, other, at) {
      result is some(found) and not is_before(story, order, found, other)
    }
  }

  var nearest: Size? = none
  for other, panel in story {
    if not panel.cast.has(thing) or not is_before(story, order, other, at) { continue }
    if nearest is some(best) and is_before(story, order, other, best) { continue }
    nearest = other
  }

  nearest
}

pub fn next_appearance(story: [Panel], order: Order, at: Size, thing: Str) -> Size? {
  require at < story.size
  claim if result is some(found) {
    found < story.size and story[found].cast.has(thing) and is_before(story, order, at, found)
  }

  // No appearance is skipped.
  claim every other in 0..story.size {
    if story[other].cast.has(thing) and is_before(story, order, at, other) {
      result is some(found) and not is_before(story, order, other, found)
    }
  }

  var nearest: Size? = none
  for other, panel in story {
    if not panel.cast.has(thing) or not is_before(story, order, at, other) { continue }
    if nearest is some(best) and is_before(story, order, best, other) { continue }
    nearest = other
  }

  nearest
}

// The positions of the flashbacks: the panels that happen before one that's printed earlier.
pub fn flashbacks(story: [Panel]) -> Set<Size> {
  claim every at in 0..story.size {
    result.has(at) == any later in at + 1..story.size { is_before(story, :reading, later, at) }
  }

  var found = Set<Size>(), latest = 0
  steps = route(story, :reading)
  for step, at in steps {
    invariant every read in steps[..step] { read <= latest }
    invariant latest == 0 or steps[..step].has(latest)
    invariant every other in found { steps[..step].has(other) }
    invariant every done in 0..step {
      found.has(steps[done]) == any earlier in 0..done { steps[earlier] > steps[done] }
    }

    if at < latest { found.add(at) } else { latest = at }
  }

  found
}
