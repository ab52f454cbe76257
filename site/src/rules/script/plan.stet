// What a script does to a series, once its names have been turned into ids.
import ../edits { Refusal, change_panel, scene_position }
import ../looks { holder_after }
import ../panel_edits { move_panel }
import ../scene_edits { put_scene }
import ../series { Id, Panel, Series, State, position_in }
import ../story_lemmas { one_scene_more }
import ./keeping { keeps_art, only_gains_states, only_restages }

pub data Plan {
  scenes: Map<Id, Label> = Map(),
  moves: List<Move> = [],
  // The states to add, by detail.
  states: Map<Id, List<State>> = Map(),
  drafts: List<Draft> = [],
}

pub data Label { title: Text, time: Text = "" }
pub data Move { scene: Id, before: Id }

// A panel's place, words, cast and events. It's a new panel if no other has its id. `without_giver`
// has the props that come from whoever turns out to have them.
pub data Draft { scene: Id, panel: Panel, without_giver: List<Id> = [] }

pub fn carry_out(edit series: Series, plan: Plan) {
  claim keeps_art(old series, series)

  for id, label in plan.scenes { put_scene(edit series, id, label.title, label.time) }
  for move in plan.moves { move_scene(edit series, move) }
  put_drafts(edit series, plan.drafts)
  name_givers(edit series, plan.drafts)
  add_states(edit series, plan.states)
}

fn move_scene(edit series: Series, move: Move) {
  claim only_restages(old series, series)

  (from, next) = (scene_position(series, move.scene), scene_position(series, move.before))
  spec was = series.scenes
  moved = series.scenes.remove(from)
  spec lifted = series.scenes
  proof one_scene_more(lifted, was, from)
  landing = if from < next { next - 1 } else { next }
  series.scenes.insert(landing, moved)
  proof one_scene_more(lifted, series.scenes, landing)
}

// Those that join a scene wait at its end until every panel has its place. They're then settled in
// reading order, so the one that each has to follow is already where it belongs.
fn put_drafts(edit series: Series, drafts: [Draft]) {
  claim only_restages(old series, series)

  var joiners = List<Draft>()
  for draft in drafts {
    invariant only_restages(old series, series)

    if series.scene_of(draft.panel.id)?.id != draft.scene {
      send_to_end(edit series, draft)
      joiners.push(draft)
    }

    change_panel(edit series, draft.panel.id, panel => rewrite(edit panel, draft.panel))
  }

  for draft in joiners.sorted_by(it => it.panel.place) { settle(edit series, draft) }
}

fn send_to_end(edit series: Series, draft: Draft) {
  claim only_restages(old series, series)

  id = draft.panel.id
  if series.scene_of(id) is not none { return move_panel(edit series, id, draft.scene, none) }
  at = scene_position(series, draft.scene)
  series.scenes[at].panels.push(Panel { id, place: draft.panel.place })
}

fn rewrite(edit panel: Panel, draft: Panel) {
  (panel.place, panel.cast) = (draft.place, draft.cast)
  (panel.caption, panel.dialogue) = (draft.caption, draft.dialogue)
  (panel.changes, panel.handovers, panel.exits) = (draft.changes, draft.handovers, draft.exits)
}

fn settle(edit series: Series, draft: Draft) {
  claim only_restages(old series, series)

  panels = series.scenes[scene_position(series, draft.scene)].panels
  var landing = 0
  for at, other in panels {
    if other.place >= draft.panel.place { continue }
    if landing == 0 or panels[landing - 1].place < other.place { landing = at + 1 }
  }

  next: Id? = panels.get(landing)?.id
  if next != draft.panel.id { move_panel(edit series, draft.panel.id, draft.scene, next) }
}

fn name_givers(edit series: Series, drafts: [Draft]) {
  claim only_restages(old series, series)

  story = series.story()
  for draft in drafts {
    for id in draft.without_giver {
      at = position_in(story, draft.panel.id) else fail Refusal.missing
      giver = holder_after(story[..at], series.thing(id) else fail Refusal.missing)
      change_panel(edit series, draft.panel.id, panel => {
        if edit panel.handovers.get(id) is some(handover) { handover.from = giver }
      })
    }
  }
}

fn add_states(edit series: Series, states: Map<Id, List<State>>) {
  claim identical(series, Series { ..old series, things: series.things })
  claim series.things.size == old series.things.size
  claim every at, was in old series.things { only_gains_states(was, series.things[at]) }

  for edit thing in series.things {
    for edit detail in thing.details {
      if states.get(detail.id) is some(added) { detail.states = detail.states + added }
    }
  }
}
