// All that a proposal would change. It's found by comparing the two series, and not from the
// script, so it can't tell of anything but what would be saved.
import ../contradictions { Contradiction, Problem, in_story }
import ../series { Id, Panel, Place, Scene, Series, Thing }
import ./proposal { Proposal }

pub data Summary {
  scenes: List<SceneChange> = [],
  // In reading order, as are the contradictions.
  panels: List<PanelChange> = [],
  states: List<NewState> = [],
  // These have positions in the story as it would be.
  appearing: List<Contradiction> = [],
  // These have positions in the story as it is.
  going: List<Contradiction> = [],
}

// `at` is where the scene would be, and `old_time` is none if it's new.
pub data SceneChange { at: Size, old_time: Text?, is_moved: Bool }

pub data PanelChange { was: Sited?, now: Sited }

// `follows` is the panel that it comes straight after in its scene.
pub data Sited { panel: Panel, scene: Id, follows: Place? }

pub data NewState { thing: Text, detail: Text, state: Text }

pub fn summarize(proposal: Proposal) -> Summary {
  spec old_story = proposal.before.story()
  spec new_story = proposal.after.story()
  spec old_found = in_story(old_story, proposal.before.things)
  spec new_found = in_story(new_story, proposal.after.things)

  // It lists just the contradictions that are in one series and not the other, in any chapter.
  claim every it: Contradiction {
    result.appearing.has(it)
      == (new_found.has(it) and not is_among(new_story, it, old_story, old_found))
  }

  claim every it: Contradiction {
    result.going.has(it)
      == (old_found.has(it) and not is_among(old_story, it, new_story, new_found))
  }

  (before, after) = (proposal.before, proposal.after)
  (was, now) = (before.story(), after.story())
  (old_flags, new_flags) = (in_story(was, before.things), in_story(now, after.things))
  Summary {
    scenes: changed_scenes(before, after.scenes, proposal.sent),
    panels: changed_panels(before, after),
    states: new_states(before.things, after.things),
    appearing: only_in(now, new_flags, was, old_flags).sorted_by(it => now[it.at].place),
    going: only_in(was, old_flags, now, new_flags).sorted_by(it => was[it.at].place),
  }
}

// The other story has the same sort of trouble with the same thing in the same panel.
spec fn is_among(
  story: [Panel],
  found: Contradiction,
  other_story: [Panel],
  others: [Contradiction],
) -> Bool {
  any other in others {
    other_story.get(other.at)?.id == story.get(found.at)?.id
      and other.thing == found.thing
      and trouble(other.problem) == trouble(found.problem)
  }
}

// A scene that's sent to where it already was hasn't moved, and nor has one that another passes.
fn changed_scenes(before: Series, after: [Scene], sent: Set<Id>) -> List<SceneChange> {
  old_order = before.scenes.map(it => it.id)
  new_order = after.map(it => it.id).filter(id => old_order.has(id))
  var changes = List<SceneChange>()
  for at, scene in after {
    old_time: Text? = before.scene(scene.id)?.time
    is_moved = sent.has(scene.id) and ahead_of(scene.id, old_order) != ahead_of(scene.id, new_order)
    if is_moved or old_time != scene.time { changes.push(SceneChange { at, old_time, is_moved }) }
  }

  changes
}

fn ahead_of(id: Id, order: [Id]) -> Set<Id>? { Set.of(order[..try order.find(id)]) }

fn sited(series: Series) -> List<Sited> {
  var found = List<Sited>()
  for scene in series.scenes {
    for at, panel in scene.panels {
      found.push(Sited { panel, scene: scene.id, follows: scene.panels.get(at - 1)?.place })
    }
  }

  found
}

fn changed_panels(before: Series, after: Series) -> List<PanelChange> {
  originals = Map.of(sited(before), it => (it.panel.id, it))
  changes = sited(after).filter_map(now => {
    was: read Sited? = originals.get(now.panel.id)
    if was is some(it) and it.scene == now.scene and it.panel == now.panel { return none }
    PanelChange { was, now }
  })

  changes.sorted_by(it => it.now.panel.place)
}

// The panel with only those of its changes, handovers and ends that `other` lacks.
pub fn events_beyond(panel: Panel, other: Panel) -> Panel {
  claim every id: Id {
    (change, handover) = (panel.changes.get(id), panel.handovers.get(id))
    result.changes.get(id) == (if change == other.changes.get(id) { none } else { change })
      and result.handovers.get(id)
        == (if handover == other.handovers.get(id) { none } else { handover })
      and result.exits.has(id) == (panel.exits.has(id) and not other.exits.has(id))
  }

  var beyond = panel
  beyond.changes.retain((detail, state) => other.changes.get(detail) != state)
  beyond.handovers.retain((prop, handover) => other.handovers.get(prop) != handover)
  beyond.exits.retain(id => not other.exits.has(id))
  beyond
}

fn new_states(before: [Thing], after: [Thing]) -> List<NewState> {
  var found = List<NewState>()
  for at, thing in after {
    for index, detail in thing.details {
      for state in detail.states[before[at].details[index].states.size..] {
        found.push(NewState { thing: thing.name, detail: detail.name, state: state.name })
      }
    }
  }

  found
}

// A problem without its particulars. Art that's wrong already is no news for being wrong in one
// more way.
type Trouble = misdrawn | left_out | left_over | wrong_giver | no_change(Id) | gone | holder_gone

fn trouble(problem: Problem) -> Trouble {
  match problem {
    :misdrawn(_, _) => :misdrawn
    :left_out => :left_out
    :left_over => :left_over
    :wrong_giver(_, _) => :wrong_giver
    :no_change(detail) => :no_change(detail)
    :gone(_) => :gone
    :holder_gone(_, _) => :holder_gone
  }
}

// A panel is known by its id, since its position and its place can both differ.
fn identity(story: [Panel], found: Contradiction) -> (Id, Id, Trouble) {
  (story[found.at].id, found.thing, trouble(found.problem))
}

fn only_in(
  story: [Panel],
  flags: [Contradiction],
  other_story: [Panel],
  other_flags: [Contradiction],
) -> List<Contradiction> {
  claim every it: Contradiction {
    result.has(it) == (flags.has(it) and not is_among(story, it, other_story, other_flags))
  }

  known = Set.of(other_flags.map(it => identity(other_story, it)))
  flags.filter(it => not known.has(identity(story, it)))
}
