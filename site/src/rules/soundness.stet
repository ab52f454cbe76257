// Whether a series hangs together: its ids are distinct, and each one that it uses names something.
// The page opens and saves only a series that does. A contradiction is no fault of this kind.
import ./series { Id, Look, Panel, Series, Thing }

pub fn is_sound(series: Series) -> Bool {
  // The other rules rely on these, to find a panel or a thing by its id.
  claim if result {
    series.things.all_distinct(thing => thing.id)
      and series.scenes.all_distinct(scene => scene.id)
      and series.story().all_distinct(panel => panel.id)
      and series.story().all_distinct(panel => panel.place)
  }

  // Whatever a panel names is there to be checked, so no rule passes over it.
  claim if result {
    every panel in series.story() { names_only_its_cast(panel, series.things) }
  }

  // Nor is anything in its art unknown, so what's left over there can be flagged.
  claim if result {
    every panel in series.story() { draws_only(panel, series.things) }
  }

  // A panel in pencil has no star for inking to bring back, and no star is for a missing thing.
  claim if result {
    every panel in series.story() { stars_only(panel, series.things) }
  }

  // Whoever has a prop is a character, so it's on somebody's checklist.
  claim if result {
    (every thing in series.things { is_nobody_or_a_character(thing.first_holder, series.things) })
      and every panel in series.story() { hands_to_characters(panel, series.things) }
  }

  // A change is recorded by its detail's id alone, so it would reach two things that shared one.
  claim if result {
    series.things.flat_map(thing => thing.details.map(it => it.id)).all_distinct(id => id)
  }

  (story, things) = (series.story(), series.things)
  are_distinct(things.map(thing => thing.id))
    and are_distinct(things.flat_map(thing => thing.details.map(detail => detail.id)))
    and are_distinct(series.scenes.map(scene => scene.id))
    and are_distinct(story.map(panel => panel.id))
    and are_distinct(story.map(panel => panel.place))
    and things.all(thing => is_sound_thing(series, thing))
    and story.all(panel => is_sound_panel(series, panel))
}

spec fn names_only_its_cast(panel: Panel, things: [Thing]) -> Bool {
  (every id in panel.exits { panel.cast.has(id) })
    and (every id, _ in panel.handovers { panel.cast.has(id) })
    and (every id, state in panel.changes {
      any thing in things {
        panel.cast.has(thing.id) and any detail in thing.details {
          detail.id == id and detail.states.any(it => it.id == state)
        }
      }
    })
    and every id in panel.cast { things.any(thing => thing.id == id) }
}

spec fn draws_only(panel: Panel, things: [Thing]) -> Bool {
  if panel.inked is some(art) {
    every id, _ in art { things.any(thing => thing.id == id) }
  } else {
    true
  }
}

spec fn stars_only(panel: Panel, things: [Thing]) -> Bool {
  every id in panel.favorites {
    panel.inked is not none and things.any(thing => thing.id == id)
  }
}

spec fn hands_to_characters(panel: Panel, things: [Thing]) -> Bool {
  every _, handover in panel.handovers {
    is_nobody_or_a_character(handover.from, things)
      and is_nobody_or_a_character(handover.to, things)
  }
}

spec fn is_nobody_or_a_character(holder: Id?, things: [Thing]) -> Bool {
  holder is none or things.any(thing => holder == thing.id and thing.kind == :character)
}

fn are_distinct<T: Key + Copy>(items: [T]) -> Bool {
  claim result == items.all_distinct(item => item)

  Set.of(items).size == items.size
}

fn is_sound_thing(series: Series, thing: Thing) -> Bool {
  thing.figure.kind == thing.kind
    and can_hold(series, thing.first_holder, thing)
    and thing.details.all(detail => are_distinct(detail.states.map(state => state.id)))
}

// Only a prop can be held, and only by a character.
fn can_hold(series: Series, holder: Id?, thing: Thing) -> Bool {
  id = holder else return true
  thing.kind == :prop and series.thing(id)?.kind == :character
}

// All that happens in a panel has to happen to something that's in it. Its art may have more.
fn is_sound_panel(series: Series, panel: Panel) -> Bool {
  claim if result and series.things.all_distinct(thing => thing.id) {
    names_only_its_cast(panel, series.things)
  }

  claim if result {
    hands_to_characters(panel, series.things)
      and draws_only(panel, series.things)
      and stars_only(panel, series.things)
  }

  cast = series.cast_of(panel)
  proof if series.things.all_distinct(thing => thing.id) {
    pigeonhole(cast, thing => thing.id, panel.cast)
  }

  cast.size == panel.cast.size
    and panel.exits.all(id => panel.cast.has(id))
    and panel.favorites.all(id => panel.is_inked() and series.thing(id) is not none)
    and panel.changes.all((detail, state) => cast.any(thing => has_state(thing, detail, state)))
    and panel.handovers.all((id, handover) => cast.any(prop => {
      prop.id == id
        and prop.kind == :prop
        and can_hold(series, handover.from, prop)
        and can_hold(series, handover.to, prop)
    }))
    and (panel.inked else Map()).all(
      (id, look) => series.thing(id) is some(thing) and fits(series, thing, look)
    )
}

fn has_state(thing: Thing, detail: Str, state: Str) -> Bool {
  thing.detail(detail) is some(found) and found.state(state) is not none
}

fn fits(series: Series, thing: Thing, look: Look) -> Bool {
  look.states.size == thing.details.size
    and can_hold(series, look.holder, thing)
    and (look.deleted_holder is none or (thing.kind == :prop and look.holder is none))
    and every index, detail in thing.details { detail.state(look.states[index]) is not none }
}
