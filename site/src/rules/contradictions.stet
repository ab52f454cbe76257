// The places where what the studio has recorded can't all be true.
import ./looks { carried_by, exit_in, holder_after, look_at, state_after }
import ./series { Id, Look, Panel, Thing }

pub type Problem =
  | misdrawn(drawn: Look, due: Look)  // The art shows something other than the story calls for.
  | left_out                          // It joined the cast after the panel was inked.
  | left_over                         // It left the cast after the panel was inked.
  | wrong_giver(giver: Id?, holder: Id?)
  | no_change(detail: Id)  // Such as a repair to something that isn't broken.
  | gone(since: Size)
  | holder_gone(holder: Id, since: Size)

pub data Contradiction { at: Size, thing: Id, problem: Problem }

// What each problem means. The claims below judge the code by this, so the code mustn't use it.
pub spec fn is_real(story: [Panel], at: Size, thing: Thing, problem: Problem) -> Bool {
  require at < story.size

  panel = story[at]
  match problem {
    :misdrawn(drawn, due) => panel.inked is some(art)
      and art.get(thing.id) == drawn
      and due == look_at(story, at, thing)
      and drawn != due
    :left_out => panel.inked is some(art) and not art.has(thing.id)
    :left_over => panel.inked is some(art) and art.has(thing.id) and not panel.cast.has(thing.id)
    :wrong_giver(giver, holder) => panel.handovers.get(thing.id) is some(handover)
      and giver == handover.from
      and holder == holder_after(story[..at], thing)
      and giver != holder
    :no_change(id) => any detail in thing.details {
      detail.id == id and panel.changes.get(id) == state_after(story[..at], detail)
    }
    :gone(since) => since < at and first_ends_at(story, since, thing.id)
    :holder_gone(holder, since) => holder_after(story[..at + 1], thing) == holder
      and since < at
      and first_ends_at(story, since, holder)
  }
}

spec fn first_ends_at(story: [Panel], at: Size, thing: Str) -> Bool {
  require at < story.size

  story[at].exits.has(thing) and every earlier in 0..at { not story[earlier].exits.has(thing) }
}

// A thing that isn't on a panel's list is only flagged there for being in the art.
spec fn is_flagged(story: [Panel], at: Size, thing: Thing, problem: Problem) -> Bool {
  require at < story.size

  is_real(story, at, thing, problem) and (story[at].cast.has(thing.id) or problem == :left_over)
}

spec fn lists_all(found: [Contradiction], story: [Panel], at: Size, thing: Thing) -> Bool {
  require at < story.size

  every problem: Problem {
    if is_flagged(story, at, thing, problem) {
      found.has(Contradiction { at, thing: thing.id, problem })
    }
  }
}

// All of them, in story order.
pub fn in_story(story: [Panel], things: [Thing]) -> List<Contradiction> {
  // Each one that's listed is real.
  claim every it in result {
    it.at < story.size and any thing in things {
      thing.id == it.thing and is_flagged(story, it.at, thing, it.problem)
    }
  }

  // None is left out, however many others there are.
  claim every at in 0..story.size {
    every thing in things { lists_all(result, story, at, thing) }
  }

  claim every later in 1..result.size { result[later - 1].at <= result[later].at }

  // This checks `is_flagged` and `lists_all` from outside, since the claims above trust them. The
  // page only says that there's nothing to fix if that's so of everything in every panel.
  claim if result.is_empty() {
    every at, panel in story {
      every thing in things {
        if panel.cast.has(thing.id) {
          problems(story, at, thing).is_empty()
        } else {
          panel.drawn(thing.id) is none
        }
      }
    }
  }

  var found = List<Contradiction>()
  for at, panel in story {
    // Nothing has been left out in the panels so far.
    invariant every seen in 0..at {
      every thing in things { lists_all(found, story, seen, thing) }
    }

    for index, thing in things {
      invariant every it in found { it.at <= at }
      invariant every seen in things[..index] { lists_all(found, story, at, seen) }

      if panel.has_leftover(thing.id) {
        found.push(Contradiction { at, thing: thing.id, problem: :left_over })
      }

      if not panel.cast.has(thing.id) { continue }
      found.append(problems(story, at, thing)
        .map(problem => Contradiction { at, thing: thing.id, problem }))
    }
  }

  found
}

// What's wrong with one thing in one panel, supposing that it's on the list.
pub fn problems(story: [Panel], at: Size, thing: Thing) -> List<Problem> {
  require at < story.size

  claim every problem in result { is_real(story, at, thing, problem) }
  claim every problem: Problem {
    if is_real(story, at, thing, problem) and problem != :left_over { result.has(problem) }
  }

  // The next three check `is_real` from outside, since the two above trust it. Neither the dead nor
  // what they hold can appear without a flag, whatever else is wrong.
  claim every earlier in story[..at] {
    if earlier.exits.has(thing.id) { result.any(problem => problem is :gone(_)) }
  }

  claim every earlier in story[..at] {
    if look_at(story, at, thing).holder is some(holder) and earlier.exits.has(holder) {
      result.any(problem => problem is :holder_gone(_, _))
    }
  }

  // `:misdrawn` and `:left_out` leave no gap between them, so art that isn't flagged is right.
  claim if result.is_empty() and story[at].inked is some(art) {
    art.get(thing.id) == look_at(story, at, thing)
  }

  due = look_at(story, at, thing)
  var found = idle_changes(story, at, thing)
  if art_problem(story[at], thing.id, due) is some(problem) { found.push(problem) }
  if giver_problem(story, at, thing) is some(problem) { found.push(problem) }
  if exit_in(story[..at], thing.id) is some(since) { found.push(:gone(since)) }
  if due.holder is some(holder) and exit_in(story[..at], holder) is some(since) {
    found.push(:holder_gone(holder, since))
  }

  found
}

// An assistant who draws what a character is said to have is never told that it's been destroyed.
pub proof fn what_is_carried_may_appear(story: [Panel], at: Size, things: [Thing], character: Str) {
  require at < story.size
  claim every prop in carried_by(story, at, things, character) {
    every problem in problems(story, at, prop) { problem is not :gone(_) }
  }
}

fn art_problem(panel: Panel, thing: Str, due: Look) -> Problem? {
  // Art that's right is never flagged, and nor is a panel that has none yet.
  claim (result is none) == (panel.inked is none or panel.drawn(thing) == due)

  if not panel.is_inked() { return none }
  drawn = panel.drawn(thing) else return :left_out
  if drawn == due { none } else { :misdrawn(drawn, due) }
}

fn giver_problem(story: [Panel], at: Size, prop: Thing) -> Problem? {
  handover = try story[at].handovers.get(prop.id)
  holder = holder_after(story[..at], prop)
  if handover.from == holder { none } else { :wrong_giver(handover.from, holder) }
}

fn idle_changes(story: [Panel], at: Size, thing: Thing) -> List<Problem> {
  thing.details.filter_map(detail => {
    state = try story[at].changes.get(detail.id)
    if state == state_after(story[..at], detail) { Problem.no_change(detail.id) } else { none }
  })
}
