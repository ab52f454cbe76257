// How a thing looks in a panel, and who holds it. Only story order counts here.
import ./series { Detail, Id, Look, Panel, Series, Thing, panel_count }
import ./story_lemmas { is_in_a_scene, splits_at_scene }

// The last of these panels to change the detail.
pub fn last_change(past: [Panel], detail: Str) -> Size? {
  past.find_last_where(panel => panel.changes.has(detail))
}

// The last of these panels in which the prop changes hands.
pub fn last_handover(past: [Panel], prop: Str) -> Size? {
  past.find_last_where(panel => panel.handovers.has(prop))
}

// The first of these panels in which the thing dies or is destroyed.
pub fn exit_in(past: [Panel], thing: Str) -> Size? {
  past.find_where(panel => panel.exits.has(thing))
}

// A thing has ended in the panel that records its first death or destruction, and in every later
// one. The claims judge the code by this, so the code mustn't use it.
pub spec fn has_ended(story: [Panel], at: Size, thing: Str) -> Bool {
  require at < story.size

  any when in 0..=at { story[when].exits.has(thing) }
}

pub type Life = before_end | ended

pub fn life_at(story: [Panel], at: Size, thing: Str) -> Life {
  require at < story.size
  claim (result == :ended) == has_ended(story, at, thing)

  if exit_in(story[..at + 1], thing) is none { :before_end } else { :ended }
}

// The state that these panels leave a detail in.
pub fn state_after(past: [Panel], detail: Detail) -> Id {
  claim if past.all(panel => not panel.changes.has(detail.id)) { result == detail.states[0].id }

  // A change lasts until the next one.
  claim every at in 0..past.size {
    if past[at].changes.get(detail.id) is some(state) {
      result == state or any later in at + 1..past.size { past[later].changes.has(detail.id) }
    }
  }

  at = last_change(past, detail.id) else return detail.start()
  past[at].changes[detail.id]
}

// Who these panels leave a prop with.
pub fn holder_after(past: [Panel], prop: Thing) -> Id? {
  claim if past.all(panel => not panel.handovers.has(prop.id)) { result == prop.first_holder }

  // Whoever is given a prop keeps it until it next changes hands.
  claim every at in 0..past.size {
    if past[at].handovers.get(prop.id) is some(handover) {
      result == handover.to or any later in at + 1..past.size { past[later].handovers.has(prop.id) }
    }
  }

  at = last_handover(past, prop.id) else return prop.first_holder
  past[at].handovers[prop.id].to
}

// The detail's state in each panel, worked out in one pass.
pub fn states_through(story: [Panel], detail: Detail) -> List<Id> {
  claim result.size == story.size
  claim every at, state in result { state == state_after(story[..at + 1], detail) }

  var states = List<Id>(), state = detail.start()
  for panel in story {
    if panel.changes.get(detail.id) is some(changed) { state = changed }
    states.push(state)
  }

  states
}

// The prop's holder in each panel, in the same way.
pub fn holders_through(story: [Panel], prop: Thing) -> List<Id?> {
  claim result.size == story.size
  claim every at, holder in result { holder == holder_after(story[..at + 1], prop) }

  var holders = List<Id?>(), holder = prop.first_holder
  for panel in story {
    if panel.handovers.get(prop.id) is some(handover) { holder = handover.to }
    holders.push(holder)
  }

  holders
}

pub fn look_after(past: [Panel], thing: Thing) -> Look {
  claim result.states == thing.details.map(detail => state_after(past, detail))
  claim result.holder == holder_after(past, thing) and result.deleted_holder is none

  Look {
    states: thing.details.map(detail => state_after(past, detail)),
    holder: holder_after(past, thing),
  }
}

// How the thing should be drawn in this panel, whose own changes have already happened.
pub fn look_at(story: [Panel], at: Size, thing: Thing) -> Look {
  require at < story.size
  claim result == look_after(story[..at + 1], thing)

  look_after(story[..at + 1], thing)
}

// The props that a character has in this panel, whether or not the panel shows them. Nobody has one
// that was destroyed earlier. Its look still names a holder, since inked art is compared with that.
pub fn carried_by(story: [Panel], at: Size, things: [Thing], character: Str) -> List<Thing> {
  require at < story.size
  claim result == things.filter(thing => {
    look_at(story, at, thing).holder == character
      and story[..at].all(earlier => not earlier.exits.has(thing.id))
  })

  things.filter(thing => {
    holder_after(story[..at + 1], thing) == character and exit_in(story[..at], thing.id) is none
  })
}

// What a character is carrying that the panel doesn't show.
pub fn out_of_shot(story: [Panel], at: Size, things: [Thing], character: Str) -> List<Thing> {
  require at < story.size
  claim every prop in result { things.has(prop) }
  claim every prop in things {
    result.has(prop)
      == (look_at(story, at, prop).holder == character
        and not story[at].cast.has(prop.id)
        and every earlier in 0..at { not story[earlier].exits.has(prop.id) })
  }

  carried_by(story, at, things, character).filter(prop => not story[at].cast.has(prop.id))
}

// A flashback never inherits later damage. Whatever state a detail is shown in, it either began the
// story that way, or got that way in this panel or an earlier one.
pub proof fn nothing_comes_from_the_future(story: [Panel], at: Size, thing: Thing, index: Size) {
  require at < story.size and index < thing.details.size

  spec detail = thing.details[index]
  spec shown = look_at(story, at, thing).states[index]
  claim shown == detail.states[0].id
    or any earlier in 0..=at { story[earlier].changes.get(detail.id) == shown }
}

// The same, as the studio sees it: the change was made in an earlier scene, or no later in this
// one.
pub proof fn nothing_comes_from_a_later_scene(
  series: Series,
  scene: Size,
  panel: Size,
  at: Size,
  thing: Thing,
  index: Size,
) {
  require scene < series.scenes.size and panel < series.scenes[scene].panels.size
  require at == panel_count(series.scenes[..scene]) + panel and index < thing.details.size

  spec detail = thing.details[index]
  spec shown = look_at(series.story(), at, thing).states[index]
  claim shown == detail.states[0].id
    or (any earlier in series.scenes[scene].panels[..panel + 1] {
      earlier.changes.get(detail.id) == shown
    })
    or any past in series.scenes[..scene] {
      any earlier in past.panels { earlier.changes.get(detail.id) == shown }
    }

  splits_at_scene(series.scenes, scene)
  nothing_comes_from_the_future(series.story(), at, thing, index)
  if series.story()[..at + 1].find_where(it => it.changes.get(detail.id) == shown) is some(source) {
    if source < at - panel { is_in_a_scene(series.scenes[..scene], source) }
  }
}

// Two stories give a thing the same look if they have the same changes up to this panel. So it
// makes no difference what happens afterward, or on which page any panel is printed.
pub proof fn only_the_past_counts(story: [Panel], other: [Panel], at: Size, thing: Thing) {
  require at < story.size and at < other.size
  require every earlier in 0..=at {
    identical(story[earlier].changes, other[earlier].changes)
      and identical(story[earlier].handovers, other[earlier].handovers)
  }

  claim look_at(story, at, thing) == look_at(other, at, thing)
}

// No prop is ever carried by two characters at once.
pub proof fn one_holder(story: [Panel], at: Size, things: [Thing], prop: Thing, a: Str, b: Str) {
  require at < story.size and a != b
  claim not (carried_by(story, at, things, a).has(prop)
    and carried_by(story, at, things, b).has(prop))
}
