// Edits the sample at random, and compares the rules' answers with a plain replay of the story.
import json
import ../sample/sample
import ./art_edits
import ./cast_edits
import ./contradictions { Contradiction, Problem }
import ./event_edits { Events }
import ./looks { carried_by, look_at }
import ./panel_edits
import ./references { references }
import ./scene_edits
import ./series { Detail, Handover, Id, Look, Panel, Place, Series, State, Thing }
import ./soundness { is_sound }

// Each number picks a panel, a scene, a thing or a state, and wraps round.
pub type Step =
  | move(panel: u8, scene: u8)
  | shift(scene: u8, is_earlier: Bool)
  | reprint(panel: u8, place: Place)
  | toggle_cast(panel: u8, thing: u8)
  | happen(panel: u8, thing: u8, choice: u8, is_exit: Bool)
  | ink(panel: u8)
  | reverse_details(thing: u8)
  | remove_thing(thing: u8)
  | remove_panel(panel: u8)
  | add_panel(scene: u8, place: Place)
  | remove_scene(scene: u8)
  | misdraw(panel: u8, thing: u8, choice: u8)
  | pencil(panel: u8)
  | paint_out(panel: u8, thing: u8)
  | toggle_detail(thing: u8, detail: u8, is_added: Bool)
  | star(panel: u8, thing: u8)

pub fn pick<T: Copy>(items: [T], number: u8) -> T? {
  if items.is_empty() { none } else { items[Int(number) % items.size] }
}

pub fn apply(edit series: Series, step: Step) {
  story = series.story()
  match step {
    :move(panel, scene) => {
      (moved, target) = (pick(story, panel) else return, pick(series.scenes, scene) else return)
      panel_edits.move_panel(edit series, moved.id, target.id, pick(target.panels, panel)?.id)
    }
    :shift(scene, is_earlier) => {
      target = pick(series.scenes, scene) else return
      scene_edits.shift_scene(edit series, target.id, is_earlier)
    }
    :reprint(panel, place) => {
      if story.any(it => it.place == place) { return }
      revise(edit series, Panel { ..(pick(story, panel) else return), place })
    }
    :toggle_cast(panel, thing) => {
      var draft = pick(story, panel) else return
      id = (pick(series.things, thing) else return).id
      if draft.cast.has(id) { draft.cast.retain(it => it != id) } else { draft.cast.push(id) }
      revise(edit series, draft)
    }
    :happen(panel, thing, choice, is_exit) => {
      target = pick(story, panel) else return
      subject = pick(series.cast_of(target), thing) else return
      events = events_for(series, subject, choice)
      event_edits.record_events(edit series, target.id, subject.id, Events { ..events, is_exit })
    }
    :ink(panel) => art_edits.ink(edit series, (pick(story, panel) else return).id)
    :reverse_details(thing) => {
      original = pick(series.things, thing) else return
      draft = Thing { ..original, details: original.details.reversed() }
      cast_edits.revise_thing(edit series, draft)
    }
    :remove_thing(thing) => {
      target = pick(series.things, thing) else return
      cast_edits.remove_thing(edit series, target.id)
    }
    :remove_panel(panel) =>
      panel_edits.remove_panel(edit series, (pick(story, panel) else return).id)
    :add_panel(scene, place) => {
      panel = Panel { id: "new {place.short()}", place, cast: series.things.map(it => it.id) }
      if story.any(it => it.place == place or it.id == panel.id) { return }
      panel_edits.add_panel(edit series, (pick(series.scenes, scene) else return).id, panel)
    }
    :remove_scene(scene) => {
      target = pick(series.scenes, scene) else return
      scene_edits.remove_scene(edit series, target.id)
    }
    :misdraw(panel, thing, choice) => {
      target = pick(story.filter(it => it.is_inked()), panel) else return
      subject = pick(series.cast_of(target), thing) else return
      events = events_for(series, subject, choice)
      states = subject.details.map(it => events.states[it.id].id)
      art_edits.record_art(edit series, target.id, subject.id, Look {
        states,
        holder: events.handover?.to,
      })
    }
    :pencil(panel) => art_edits.return_to_pencil(edit series, (pick(story, panel) else return).id)
    :paint_out(panel, thing) => {
      target = pick(story, panel) else return
      art_edits.paint_out(edit series, target.id, (pick(series.things, thing) else return).id)
    }
    :toggle_detail(thing, detail, is_added) => {
      original = pick(series.things, thing) else return
      cast_edits.revise_thing(edit series, toggled(original, detail, is_added))
    }
    :star(panel, thing) => {
      target = pick(story.filter(it => it.is_inked()), panel) else return
      id = pick(target.cast, thing) else return
      art_edits.set_favorite(edit series, target.id, id, not target.favorites.has(id))
    }
  }
}

// A new detail goes in front, so that all the others move.
fn toggled(thing: Thing, detail: u8, is_added: Bool) -> Thing {
  id = if is_added { "{thing.id} {detail}" } else { pick(thing.details, detail)?.id else "" }
  states: List<State> = [State { id: "new", name: "new" }, State { id: "worn", name: "worn" }]
  var details = thing.details.filter(it => it.id != id)
  if is_added { details.insert(0, Detail { id, name: id, states }) }
  Thing { ..thing, details }
}

fn revise(edit series: Series, draft: Panel) {
  scene: Text = series.scene_of(draft.id)?.id else panic("it came from a scene")
  panel_edits.revise_panel(edit series, scene, draft)
}

fn events_for(series: Series, thing: Thing, choice: u8) -> Events {
  var events = Events {}
  for detail in thing.details {
    events.states[detail.id] = pick(detail.states, choice) else continue
  }

  people = series.things.filter(it => it.kind == :character)
  if thing.kind == :prop {
    events.handover = Handover { from: pick(people, choice)?.id, to: pick(people, choice / 4)?.id }
  }

  events
}

// Plays the story forward, and notes the thing's look after each panel.
fn replay(series: Series, thing: Thing) -> List<Look> {
  var now = Look { states: thing.details.map(it => it.states[0].id), holder: thing.first_holder }
  var seen = List<Look>()
  for scene in series.scenes {
    for panel in scene.panels {
      for index, detail in thing.details {
        now.states[index] = panel.changes.get(detail.id) else continue
      }

      if panel.handovers.get(thing.id) is some(handover) { now.holder = handover.to }
      seen.push(now)
    }
  }

  seen
}

// Whether the thing has ended, in each panel.
fn replay_ends(story: [Panel], thing: Thing) -> List<Bool> {
  var seen = List<Bool>()
  for panel in story { seen.push(seen.last() == true or panel.exits.has(thing.id)) }
  seen
}

fn check_thing(series: Series, thing: Thing) {
  (story, expected) = (series.story(), replay(series, thing))
  flagged = contradictions.in_story(story, series.things).filter(it => {
    it.thing == thing.id and it.problem is :misdrawn(_, _) | :left_out | :left_over
  })

  others = contradictions.in_story(story, series.things)
    .filter(it => it.thing == thing.id and not flagged.has(it))
  expect others == replay_flags(series, thing)

  positions = List<Size>.filled_by(story.size, at => at)
  appearances = positions.filter(at => story[at].cast.has(thing.id))
  well_inked = appearances.filter(at => story[at].drawn(thing.id) == expected[at])
  expect flagged.filter(it => it.problem == :left_over).map(it => it.at)
    == positions.filter(at => story[at].drawn(thing.id) is not none and not appearances.has(at))
  expect flagged.filter(it => it.problem != :left_over).map(it => it.at)
    == appearances.filter(at => story[at].is_inked() and not well_inked.has(at))
  ended = replay_ends(story, thing)
  for at in appearances {
    expect look_at(story, at, thing) == expected[at]
    expect references(story, at, thing) == offering_order(story, at, thing).filter(other => {
      well_inked.has(other) and expected[other] == expected[at] and ended[other] == ended[at]
    })
  }
}

// Walks outward from the panel, once for the thing's favorites and again for the other panels.
fn offering_order(story: [Panel], at: Size, thing: Thing) -> List<Size> {
  var found = List<Size>()
  for is_favorite in [true, false] {
    for distance in 1..story.size {
      for other in [Int(at) - distance, Int(at) + distance] {
        if story.get(other)?.favorites.has(thing.id) == is_favorite { found.push(other) }
      }
    }
  }

  found
}

// Plays the story forward, and checks what everyone has in each panel, whoever is in it.
fn check_carried(series: Series) {
  story = series.story()
  var holders = Map<Id, Id?>()
  for thing in series.things { holders[thing.id] = thing.first_holder }
  var ended = Set<Id>()
  for at, panel in story {
    for prop, handover in panel.handovers { holders[prop] = handover.to }
    for person in series.things {
      if person.kind != :character { continue }
      expect carried_by(story, at, series.things, person.id).map(it => it.id)
        == holders.keys().filter(prop => holders[prop] == person.id and not ended.has(prop))
    }

    for id in panel.exits { ended.add(id) }
  }
}

// Plays the story forward, and lists all that's wrong with the thing apart from its art, each once.
fn replay_flags(series: Series, thing: Thing) -> List<Contradiction> {
  var was = Look { states: thing.details.map(it => it.states[0].id), holder: thing.first_holder }
  var ends = Map<Id, Size>(), found = List<Contradiction>()
  looks = replay(series, thing)
  for at, panel in series.story() {
    var wrong = List<Problem>()
    for index, detail in thing.details {
      if panel.changes.get(detail.id) == was.states[index] { wrong.push(:no_change(detail.id)) }
    }

    if panel.handovers.get(thing.id) is some(handover) and handover.from != was.holder {
      wrong.push(:wrong_giver(handover.from, was.holder))
    }

    if ends.get(thing.id) is some(since) { wrong.push(:gone(since)) }
    if looks[at].holder is some(holder) and ends.get(holder) is some(since) {
      wrong.push(:holder_gone(holder, since))
    }

    if panel.cast.has(thing.id) {
      found.extend(wrong.map(problem => Contradiction { at, thing: thing.id, problem }))
    }

    for id in panel.exits { _ = ends.get_or_insert(id, at) }
    was = copy looks[at]
  }

  found
}

// Only a pen can take a prop out of someone's hands in the art, or put it in another's.
fn check_hands(before: Series, after: Series) {
  for was in before.story() {
    now = after.story().first_where(it => it.id == was.id) else continue
    for id, _ in now.inked else Map() {
      (drawn, kept) = (was.drawn(id) else continue, now.drawn(id) else continue)
      expect (kept == Look { states: kept.states }) == (drawn == Look { states: drawn.states })
      expect kept.holder is none or kept.holder == drawn.holder
    }
  }
}

// The art's record is as it was in every panel that remains.
fn check_art(before: Series, after: Series) {
  for was in before.story() {
    now = after.story().first_where(it => it.id == was.id) else continue
    expect now.inked == was.inked
  }
}

// Unless it's pressed, a star lasts for just as long as the drawing that it was put on.
fn check_stars(before: Series, after: Series) {
  for was in before.story() {
    now = after.story().first_where(it => it.id == was.id) else continue
    expect now.favorites.all(id => was.favorites.has(id))
    for id in was.favorites.filter(it => was.drawn(it) is not none) {
      expect now.favorites.has(id) == (now.drawn(id) is not none)
    }
  }
}

// Any other step has to leave the art's record alone.
table may_touch_art(step: Step) -> Bool {
  :ink(_) or :misdraw(_, _, _) or :pencil(_) or :paint_out(_, _) => true
  :reverse_details(_) or :toggle_detail(_, _, _) or :remove_thing(_) => true
  else => false
}

test "after any edits the series hangs together, and agrees with a replay" (steps: List<Step>) {
  set_time_limit(4m)
  var series = sample.series()
  for step in steps {
    before = copy series
    apply(edit series, step)
    expect is_sound(series)
    if step is not (:ink(_) | :misdraw(_, _, _)) { check_hands(before, series) }
    if not may_touch_art(step) { check_art(before, series) }
    if step is not :star(_, _) { check_stars(before, series) }
  }

  expect json.try_decode<Series>(json.encode(series)) == series
  for thing in series.things { check_thing(series, thing) }
  check_carried(series)
}
