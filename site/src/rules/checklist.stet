// What an assistant has to get right about one thing in one panel.
import ./looks { last_change, last_handover, look_at }
import ./order { is_before }
import ./series { Fact, Panel, Thing }

pub data Item {
  fact: Fact,
  // The panel that made this true, unless it has been true from the start.
  since: Size?,
  // A later change that the reader has already seen, which is the easiest to draw by mistake.
  not_yet: Size?,
}

// There's an item for each detail, and then for a prop, one for its holder.
pub fn items(story: [Panel], at: Size, thing: Thing) -> List<Item> {
  require at < story.size
  spec due = look_at(story, at, thing)
  claim result.size == thing.details.size + if thing.kind == :prop { 1 } else { 0 }
  claim every index, detail in thing.details {
    result[index].fact == :state(detail.id, due.states[index])
  }

  claim if thing.kind == :prop {
    result[thing.details.size].fact == :holder(thing.id, due.holder)
  }

  (past, look) = (story[..at + 1], look_at(story, at, thing))
  var found = List.filled_by(thing.details.size, index => {
    (detail, state) = (thing.details[index].id, look.states[index])
    Item {
      fact: :state(detail, state),
      since: last_change(past, detail),
      not_yet: seen_too_soon(
        story,
        at,
        panel => panel.changes.get(detail) is some(it) and it != state,
      ),
    }
  })

  if thing.kind == :prop {
    found.push(Item {
      fact: :holder(thing.id, look.holder),
      since: last_handover(past, thing.id),
      not_yet: seen_too_soon(
        story,
        at,
        panel => panel.handovers.get(thing.id) is some(it) and it.to != look.holder,
      ),
    })
  }

  found
}

// Of the changes that happen after this panel but are printed before it, the one that's printed
// last.
fn seen_too_soon(story: [Panel], at: Size, is_change: fn(Panel) -> Bool) -> Size? {
  var freshest: Size? = none
  for later in at + 1..story.size {
    if not is_change(story[later]) or not is_before(story, :reading, later, at) { continue }
    if freshest is some(best) and is_before(story, :reading, later, best) { continue }
    freshest = later
  }

  freshest
}
