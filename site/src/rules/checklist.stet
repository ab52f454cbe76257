// What an assistant has to get right about one thing in one panel.
import ./looks { holder_after, last_change, last_handover, look_at, state_after }
import ./order { is_before }
import ./series { Fact, Panel, Thing }

pub data Item {
  fact: Fact,
  // The panel that made this true, unless it has been true from the start.
  since: Size?,
  // A later change that the reader has already seen, which is the easiest to draw by mistake.
  not_yet: Size?,
}

// There's an item for each detail, and then for a prop, one for its holder.
pub fn items(story: [Panel], at: Size, thing: Thing) -> List<Item> {
  require at < story.size
  spec due = look_at(story, at, thing)
  claim result.size == thing.details.size + if thing.kind == :prop { 1 } else { 0 }
  claim every index, detail in thing.details {
    result[index].fact == :state(detail.id, due.states[index])
  }

  claim if thing.kind == :prop {
    result[thing.details.size].fact == :holder(thing.id, due.holder)
  }

  claim every item in result { is_dated(story, at, item) and is_warned(story, at, item) }

  // No line goes without a warning once the reader has seen it as it will be later.
  claim every line, item in result {
    item.not_yet is not none
      or every other in 0..story.size { not shows_otherwise(story, at, other, thing, line) }
  }

  (past, look) = (story[..at + 1], look_at(story, at, thing))
  var found = List.filled_by(thing.details.size, index => {
    (detail, state) = (thing.details[index].id, look.states[index])
    Item {
      fact: :state(detail, state),
      since: last_change(past, detail),
      not_yet: seen_too_soon(
        story,
        at,
        panel => panel.changes.get(detail) is some(it) and it != state,
      ),
    }
  })

  if thing.kind == :prop {
    found.push(Item {
      fact: :holder(thing.id, look.holder),
      since: last_handover(past, thing.id),
      not_yet: seen_too_soon(
        story,
        at,
        panel => panel.handovers.get(thing.id) is some(it) and it.to != look.holder,
      ),
    })
  }

  found
}

// What the panel makes of this line of the checklist, if it changes it at all.
spec fn as_changed(panel: Panel, fact: Fact) -> Fact? {
  match fact {
    :state(detail, _) => panel.changes.get(detail).map(state => Fact.state(detail, state))
    :holder(prop, _) => panel.handovers.get(prop).map(it => Fact.holder(prop, it.to))
  }
}

// "Since" names the panel that made the line true, and no panel has changed it from there to here.
spec fn is_dated(story: [Panel], at: Size, item: Item) -> Bool {
  require at < story.size

  if item.since is some(when) {
    when <= at
      and as_changed(story[when], item.fact) == item.fact
      and every later in when + 1..=at { as_changed(story[later], item.fact) is none }
  } else {
    every earlier in 0..=at { as_changed(story[earlier], item.fact) is none }
  }
}

// "Not yet" names the last printed of the panels that could mislead, and is only missing if there's
// none.
spec fn is_warned(story: [Panel], at: Size, item: Item) -> Bool {
  require at < story.size

  if item.not_yet is some(seen) {
    could_mislead(story, at, seen, item.fact) and every other in 0..story.size {
      not (could_mislead(story, at, other, item.fact) and is_before(story, :reading, seen, other))
    }
  } else {
    every other in 0..story.size { not could_mislead(story, at, other, item.fact) }
  }
}

// The other panel happens later but is printed earlier, and changes the line to something else.
spec fn could_mislead(story: [Panel], at: Size, other: Size, fact: Fact) -> Bool {
  at < other < story.size
    and is_before(story, :reading, other, at)
    and as_changed(story[other], fact) is some(changed)
    and changed != fact
}

// The other panel happens later but is printed earlier, and has the thing with this line different.
spec fn shows_otherwise(story: [Panel], at: Size, other: Size, thing: Thing, line: Size) -> Bool {
  at < other < story.size
    and is_before(story, :reading, other, at)
    and story[other].cast.has(thing.id)
    and line_differs(story, at, other, thing, line)
}

// The line after the details' is the holder's.
spec fn line_differs(story: [Panel], at: Size, other: Size, thing: Thing, line: Size) -> Bool {
  require at < story.size and other < story.size

  (here, there) = (story[..at + 1], story[..other + 1])
  if thing.details.get(line) is some(detail) {
    state_after(there, detail) != state_after(here, detail)
  } else {
    holder_after(there, thing) != holder_after(here, thing)
  }
}

// Of the changes that happen after this panel but are printed before it, the one that's printed
// last.
fn seen_too_soon(story: [Panel], at: Size, is_change: fn(Panel) -> Bool) -> Size? {
  claim if result is some(found) {
    at < found < story.size and is_change(story[found]) and is_before(story, :reading, found, at)
  }

  claim every other in at + 1..story.size {
    if is_change(story[other]) and is_before(story, :reading, other, at) {
      result is some(found) and not is_before(story, :reading, found, other)
    }
  }

  var freshest: Size? = none
  for later in at + 1..story.size {
    if not is_change(story[later]) or not is_before(story, :reading, later, at) { continue }
    if freshest is some(best) and is_before(story, :reading, later, best) { continue }
    freshest = later
  }

  freshest
}
