// What no script may change. This is only for proofs.
import ../series { Detail, Panel, Series, Thing }
import ../story_lemmas { panels_of }

pub spec fn keeps_art(before: Series, after: Series) -> Bool {
  after.title == before.title
    and keeps_panels(panels_of(before.scenes), panels_of(after.scenes))
    and after.things.size == before.things.size
    and every at, was in before.things { only_gains_states(was, after.things[at]) }
}

// The same, of an edit that leaves the things alone.
pub spec fn only_restages(before: Series, after: Series) -> Bool {
  identical(after, Series { ..before, scenes: after.scenes })
    and keeps_panels(panels_of(before.scenes), panels_of(after.scenes))
}

// Every panel is still there with its art, and any other is in pencil.
pub spec fn keeps_panels(before: [Panel], after: [Panel]) -> Bool {
  (every was in before {
    any now in after { has_same_art(was, now) }
  })
    and every now in after {
      now.inked is none or any was in before { has_same_art(was, now) }
    }
}

pub spec fn has_same_art(was: Panel, now: Panel) -> Bool {
  now.id == was.id
    and identical(now.inked, was.inked)
    and now.favorites == was.favorites
    and now.picture == was.picture
    and now.ticked == was.ticked
    and now.shot == was.shot
    and now.effect == was.effect
}

// The art's record names states by their ids, so those have to go on meaning what they did.
pub spec fn only_gains_states(was: Thing, now: Thing) -> Bool {
  now == Thing { ..was, details: now.details }
    and now.details.size == was.details.size
    and every index, detail in was.details {
      states = now.details[index].states
      now.details[index] == Detail { ..detail, states }
        and states.size >= detail.states.size
        and states[..detail.states.size] == detail.states
    }
}
