// Whether a series hangs together: its ids are distinct, and each one that it uses names something.
// The page opens and saves only a series that does. A contradiction is no fault of this kind.
import ./series { Id, Look, Panel, Series, Thing }

pub fn is_sound(series: Series) -> Bool {
  (story, things) = (series.story(), series.things)
  are_distinct(things.map(thing => thing.id))
    and are_distinct(things.flat_map(thing => thing.details.map(detail => detail.id)))
    and are_distinct(series.scenes.map(scene => scene.id))
    and are_distinct(story.map(panel => panel.id))
    and are_distinct(story.map(panel => panel.place))
    and things.all(thing => is_sound_thing(series, thing))
    and story.all(panel => is_sound_panel(series, panel))
}

fn are_distinct<T: Key + Copy>(items: [T]) -> Bool { Set.of(items).size == items.size }

fn is_sound_thing(series: Series, thing: Thing) -> Bool {
  thing.figure.kind == thing.kind
    and can_hold(series, thing.first_holder, thing)
    and thing.details.all(detail => are_distinct(detail.states.map(state => state.id)))
}

// Only a prop can be held, and only by a character.
fn can_hold(series: Series, holder: Id?, thing: Thing) -> Bool {
  id = holder else return true
  thing.kind == :prop and series.thing(id)?.kind == :character
}

// All that happens in a panel has to happen to something that's in it.
fn is_sound_panel(series: Series, panel: Panel) -> Bool {
  cast = series.cast_of(panel)
  cast.size == panel.cast.size
    and panel.exits.all(id => panel.cast.has(id))
    and panel.changes.all((detail, state) => cast.any(thing => has_state(thing, detail, state)))
    and panel.handovers.all((id, handover) => cast.any(prop => {
      prop.id == id
        and prop.kind == :prop
        and can_hold(series, handover.from, prop)
        and can_hold(series, handover.to, prop)
    }))
    and (panel.inked else Map()).all(
      (id, look) => cast.any(it => it.id == id and fits(series, it, look))
    )
}

fn has_state(thing: Thing, detail: Str, state: Str) -> Bool {
  thing.detail(detail) is some(found) and found.state(state) is not none
}

fn fits(series: Series, thing: Thing, look: Look) -> Bool {
  look.states.size == thing.details.size
    and can_hold(series, look.holder, thing)
    and every index, detail in thing.details { detail.state(look.states[index]) is not none }
}
