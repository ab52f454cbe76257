// What an assistant has to get right about one thing in one panel.
import ./looks {
  holder_after, holders_through, last_change, last_handover, look_at, state_after, states_through,
}
import ./order { is_before }
import ./series { Fact, Panel, Thing }

pub data Item {
  fact: Fact,
  // The panel that made this true, unless it has been true from the start.
  since: Size?,
  // A later panel in which the reader has already seen this otherwise, which is the easiest thing
  // to draw by mistake.
  not_yet: Size?,
}

// There's an item for each detail, and then for a prop, one for its holder.
pub fn items(story: [Panel], at: Size, thing: Thing) -> List<Item> {
  require at < story.size
  spec due = look_at(story, at, thing)
  claim result.size == thing.details.size + if thing.kind == :prop { 1 } else { 0 }
  claim every index, detail in thing.details {
    result[index].fact == :state(detail.id, due.states[index])
  }

  claim if thing.kind == :prop {
    result[thing.details.size].fact == :holder(thing.id, due.holder)
  }

  claim every item in result { is_dated(story, at, item) }
  claim every line, item in result { is_warned(story, at, thing, line, item) }

  // This checks `could_mislead` from outside, since that goes by a panel's changes and not by the
  // look. No warning is of what should be drawn here.
  claim every line, item in result {
    if item.not_yet is some(seen) {
      at < seen < story.size and line_differs(story, at, seen, thing, line)
    }
  }

  (past, look) = (story[..at + 1], look_at(story, at, thing))
  var found = List.filled_by(thing.details.size, index => {
    (detail, state) = (thing.details[index].id, look.states[index])
    states = states_through(story, thing.details[index])
    Item {
      fact: :state(detail, state),
      since: last_change(past, detail),
      not_yet: warning(story, at, thing.id, states, panel => panel.changes.has(detail)),
    }
  })

  if thing.kind == :prop {
    holders = holders_through(story, thing)
    found.push(Item {
      fact: :holder(thing.id, look.holder),
      since: last_handover(past, thing.id),
      not_yet: warning(story, at, thing.id, holders, panel => panel.handovers.has(thing.id)),
    })
  }

  found
}

// What the panel makes of this line of the checklist, if it changes it at all.
spec fn as_changed(panel: Panel, fact: Fact) -> Fact? {
  match fact {
    :state(detail, _) => panel.changes.get(detail).map(state => Fact.state(detail, state))
    :holder(prop, _) => panel.handovers.get(prop).map(it => Fact.holder(prop, it.to))
  }
}

// "Since" names the panel that made the line true, and no panel has changed it from there to here.
spec fn is_dated(story: [Panel], at: Size, item: Item) -> Bool {
  require at < story.size

  if item.since is some(when) {
    when <= at
      and as_changed(story[when], item.fact) == item.fact
      and every later in when + 1..=at { as_changed(story[later], item.fact) is none }
  } else {
    every earlier in 0..=at { as_changed(story[earlier], item.fact) is none }
  }
}

// "Not yet" names the last printed of the panels that could mislead by a change. If there's none,
// it names the last printed that shows the line otherwise.
pub spec fn is_warned(story: [Panel], at: Size, thing: Thing, line: Size, item: Item) -> Bool {
  require at < story.size

  if any other in 0..story.size { could_mislead(story, at, other, item.fact) } {
    is_last_printed(story, item.not_yet, other => could_mislead(story, at, other, item.fact))
  } else {
    is_last_printed(story, item.not_yet, other => shows_otherwise(story, at, other, thing, line))
  }
}

// It's only missing if there's no such panel.
spec fn is_last_printed(story: [Panel], found: Size?, is_such: fn(Size) -> Bool) -> Bool {
  if found is some(seen) {
    seen < story.size and is_such(seen) and every other in 0..story.size {
      not (is_such(other) and is_before(story, :reading, seen, other))
    }
  } else {
    every other in 0..story.size { not is_such(other) }
  }
}

// The other panel happens later but is printed earlier, and changes the line to something else.
pub spec fn could_mislead(story: [Panel], at: Size, other: Size, fact: Fact) -> Bool {
  at < other < story.size
    and is_before(story, :reading, other, at)
    and as_changed(story[other], fact) is some(changed)
    and changed != fact
}

// The other panel happens later but is printed earlier, and has the thing with this line different.
pub spec fn shows_otherwise(
  story: [Panel],
  at: Size,
  other: Size,
  thing: Thing,
  line: Size,
) -> Bool {
  at < other < story.size
    and is_before(story, :reading, other, at)
    and story[other].cast.has(thing.id)
    and line_differs(story, at, other, thing, line)
}

// The line after the details' is the holder's.
spec fn line_differs(story: [Panel], at: Size, other: Size, thing: Thing, line: Size) -> Bool {
  require at < story.size and other < story.size

  (here, there) = (story[..at + 1], story[..other + 1])
  if thing.details.get(line) is some(detail) {
    state_after(there, detail) != state_after(here, detail)
  } else {
    holder_after(there, thing) != holder_after(here, thing)
  }
}

// The panel to warn of, for a line that has these values through the story. One that changes the
// line comes before one that only shows the result.
fn warning<T: Equal>(
  story: [Panel],
  at: Size,
  thing: Str,
  values: [T],
  is_change: fn(Panel) -> Bool,
) -> Size? {
  seen_too_soon(story, at, values, is_change)
    else seen_too_soon(story, at, values, panel => panel.cast.has(thing))
}

// Of such panels that have another value, and happen after this one but are printed before it, the
// one that's printed last.
fn seen_too_soon<T: Equal>(
  story: [Panel],
  at: Size,
  values: [T],
  is_such: fn(Panel) -> Bool,
) -> Size? {
  require at < story.size and values.size == story.size
  claim if result is some(found) {
    at < found < story.size
      and values[found] != values[at]
      and is_such(story[found])
      and is_before(story, :reading, found, at)
  }

  claim every other in at + 1..story.size {
    if values[other] != values[at]
        and is_such(story[other])
        and is_before(story, :reading, other, at) {
      result is some(found) and not is_before(story, :reading, found, other)
    }
  }

  var freshest: Size? = none
  for later in at + 1..story.size {
    if values[later] == values[at] or not is_such(story[later]) { continue }
    if not is_before(story, :reading, later, at) { continue }
    if freshest is some(best) and is_before(story, :reading, later, best) { continue }
    freshest = later
  }

  freshest
}
