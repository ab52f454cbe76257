// The places where what the studio has recorded can't all be true.
import ./looks { carried_by, exit_in, holder_after, look_at, state_after }
import ./series { Id, Look, Panel, Thing }

pub type Problem =
  | misdrawn(drawn: Look, due: Look)  // The art shows something other than the story calls for.
  | left_out                          // It joined the cast after the panel was inked.
  | wrong_giver(giver: Id?, holder: Id?)
  | no_change(detail: Id)  // Such as a repair to something that isn't broken.
  | gone(since: Size)
  | holder_gone(holder: Id, since: Size)

pub data Contradiction { at: Size, thing: Id, problem: Problem }

// All of them, in story order.
pub fn in_story(story: [Panel], things: [Thing]) -> List<Contradiction> {
  // The page only says that there's nothing to fix if that's so of everything in every panel.
  claim if result.is_empty() {
    every at, panel in story {
      every thing in things {
        not panel.cast.has(thing.id) or problems(story, at, thing).is_empty()
      }
    }
  }

  var found = List<Contradiction>()
  for at, panel in story {
    for thing in things {
      if not panel.cast.has(thing.id) { continue }
      for problem in problems(story, at, thing) {
        found.push(Contradiction { at, thing: thing.id, problem })
      }
    }
  }

  found
}

// What's wrong with one thing in one panel.
pub fn problems(story: [Panel], at: Size, thing: Thing) -> List<Problem> {
  require at < story.size

  // If nothing is flagged, then any art is right, any giver had the prop, and it hasn't gone.
  claim if result.is_empty() and story[at].inked is some(art) {
    art.get(thing.id) == look_at(story, at, thing)
  }

  claim if result.is_empty() and story[at].handovers.get(thing.id) is some(handover) {
    handover.from == holder_after(story[..at], thing)
  }

  claim if result.is_empty() { story[..at].all(earlier => not earlier.exits.has(thing.id)) }

  due = look_at(story, at, thing)
  var found = idle_changes(story, at, thing)
  if art_problem(story[at], thing.id, due) is some(problem) { found.push(problem) }
  if giver_problem(story, at, thing) is some(problem) { found.push(problem) }
  if exit_in(story[..at], thing.id) is some(since) { found.push(:gone(since)) }
  if due.holder is some(holder) and exit_in(story[..at], holder) is some(since) {
    found.push(:holder_gone(holder, since))
  }

  found
}

// An assistant who draws what a character is said to have is never told that it's been destroyed.
pub proof fn what_is_carried_may_appear(story: [Panel], at: Size, things: [Thing], character: Str) {
  require at < story.size
  claim every prop in carried_by(story, at, things, character) {
    every problem in problems(story, at, prop) { problem is not :gone(_) }
  }
}

fn art_problem(panel: Panel, thing: Str, due: Look) -> Problem? {
  // Art that's right is never flagged, and nor is a panel that has none yet.
  claim (result is none) == (panel.inked is none or panel.drawn(thing) == due)

  if not panel.is_inked() { return none }
  drawn = panel.drawn(thing) else return :left_out
  if drawn == due { none } else { :misdrawn(drawn, due) }
}

fn giver_problem(story: [Panel], at: Size, prop: Thing) -> Problem? {
  handover = try story[at].handovers.get(prop.id)
  holder = holder_after(story[..at], prop)
  if handover.from == holder { none } else { :wrong_giver(handover.from, holder) }
}

fn idle_changes(story: [Panel], at: Size, thing: Thing) -> List<Problem> {
  thing.details.filter_map(detail => {
    state = try story[at].changes.get(detail.id)
    if state == state_after(story[..at], detail) { Problem.no_change(detail.id) } else { none }
  })
}
