// A form saves all of its fields, so it would undo what another tab has done to them since it
// opened. Each check takes the series as it was then and as it is now, and refuses such a save.
import ./edit_words { position, same_happens, same_setup }
import ./edits { Refusal }
import ./series { Id, Panel, Scene, Series, Thing }

pub fn check_title(was: Series, now: Series) { check_same(was.title == now.title) }

pub fn check_scene(was: Series, now: Series, id: Str) {
  (before, after) = (find_scene(was, id), find_scene(now, id))
  check_same(before.title == after.title and before.time == after.time)
}

// A panel's form writes over its scene, place, words, staging and cast. It also drops all that
// happens there to each thing that isn't in `kept`, which is the form's own cast.
pub fn check_panel(was: Series, now: Series, id: Str, kept: [Id]) {
  claim succeeds
    == (position(was, id) is some(from)
      and position(now, id) is some(at)
      and now.scene_of(id)?.id == was.scene_of(id)?.id
      and same_setup(now.story()[at], Panel {
        ..was.story()[from],
        picture: now.story()[at].picture,
        ticked: now.story()[at].ticked,
      })
      and every thing in now.things {
        kept.has(thing.id) or same_happens(was.story()[from], now.story()[at], thing)
      })

  (before, after) = (find_panel(was, id), find_panel(now, id))
  check_same(
    was.scene_of(id)?.id == now.scene_of(id)?.id
      and (before.place, before.shot, before.effect) == (after.place, after.shot, after.effect)
      and before.cast == after.cast
      and before.caption == after.caption
      and before.dialogue == after.dialogue
      and now.things.all(it => kept.has(it.id) or has_same_events(before, after, it))
  )
}

pub fn check_thing(was: Series, now: Series, id: Str) {
  claim succeeds == (now.thing(id) is some(thing) and was.thing(id) == thing)

  check_same(find_thing(was, id) == find_thing(now, id))
}

// The details count too, or a state that's typed in could repeat one that has just been added.
pub fn check_events(was: Series, now: Series, panel: Str, id: Str) {
  (before, after, thing) = (find_panel(was, panel), find_panel(now, panel), find_thing(now, id))
  check_same(find_thing(was, id).details == thing.details and has_same_events(before, after, thing))
}

fn has_same_events(before: Panel, after: Panel, thing: Thing) -> Bool {
  claim result == same_happens(before, after, thing)

  thing.details.all(it => before.changes.get(it.id) == after.changes.get(it.id))
    and before.handovers.get(thing.id) == after.handovers.get(thing.id)
    and before.exits.has(thing.id) == after.exits.has(thing.id)
}

pub fn check_art(was: Series, now: Series, panel: Str, id: Str) {
  (before, after) = (find_panel(was, panel), find_panel(now, panel))
  check_same(
    find_thing(was, id).details == find_thing(now, id).details
      and before.cast.has(id) == after.cast.has(id)
      and before.drawn(id) == after.drawn(id)
  )
}

fn check_same(is_same: Bool) {
  if not is_same { fail Refusal.changed_elsewhere }
}

fn find_scene(series: Series, id: Str) -> read Scene { series.scene(id) else fail Refusal.missing }

fn find_panel(series: Series, id: Str) -> read Panel { series.panel(id) else fail Refusal.missing }

fn find_thing(series: Series, id: Str) -> read Thing { series.thing(id) else fail Refusal.missing }
