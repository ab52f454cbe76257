// What no star may change. This is only for proofs.
import ./checklist { Item, could_mislead, is_warned, items, shows_otherwise }
import ./contradictions { Contradiction, Problem, in_story, is_real }
import ./likeness { likeness }
import ./looks { has_ended, holder_after, look_at, out_of_shot, state_after }
import ./order { Order, next_appearance, previous_appearance }
import ./references { references }
import ./series { Panel, Thing }

// They have the same panels in the same order, art included, but any of the stars may differ.
pub spec fn same_but_for_stars(was: [Panel], now: [Panel]) -> Bool {
  now.size == was.size and every at, panel in was {
    identical(now[at], Panel { ..panel, favorites: now[at].favorites })
  }
}

proof fn same_past(was: [Panel], now: [Panel], count: Size, thing: Thing) {
  require same_but_for_stars(was, now) and count <= was.size
  claim holder_after(now[..count], thing) == holder_after(was[..count], thing)
  claim every detail in thing.details {
    state_after(now[..count], detail) == state_after(was[..count], detail)
  }
}

proof fn same_look(was: [Panel], now: [Panel], at: Size, thing: Thing) {
  require same_but_for_stars(was, now) and at < was.size
  claim look_at(now, at, thing) == look_at(was, at, thing)
  claim has_ended(now, at, thing.id) == has_ended(was, at, thing.id)

  same_past(was, now, at + 1, thing)
}

proof fn same_looks(was: [Panel], now: [Panel], thing: Thing) {
  require same_but_for_stars(was, now)
  claim every at in 0..was.size {
    look_at(now, at, thing) == look_at(was, at, thing)
      and has_ended(now, at, thing.id) == has_ended(was, at, thing.id)
  }

  prove every at in 0..was.size {
    look_at(now, at, thing) == look_at(was, at, thing)
      and has_ended(now, at, thing.id) == has_ended(was, at, thing.id)
  } by {
    same_look(was, now, at, thing)
  }
}

proof fn same_problem(was: [Panel], now: [Panel], at: Size, thing: Thing) {
  require same_but_for_stars(was, now) and at < was.size
  claim every problem: Problem {
    is_real(now, at, thing, problem) == is_real(was, at, thing, problem)
  }

  same_past(was, now, at, thing)
  same_look(was, now, at, thing)
}

proof fn same_warning(
  was: [Panel],
  now: [Panel],
  at: Size,
  thing: Thing,
  line: Size,
  before: Item,
  after: Item,
) {
  require same_but_for_stars(was, now) and at < was.size and after.fact == before.fact
  require is_warned(was, at, thing, line, before) and is_warned(now, at, thing, line, after)
  claim after.not_yet == before.not_yet

  same_past(was, now, at + 1, thing)
  prove every other in 0..was.size {
    shows_otherwise(now, at, other, thing, line) == shows_otherwise(was, at, other, thing, line)
  } by {
    same_past(was, now, other + 1, thing)
  }

  prove every other in 0..was.size {
    could_mislead(now, at, other, before.fact) == could_mislead(was, at, other, before.fact)
  }
}

proof fn same_item(was: [Panel], now: [Panel], at: Size, thing: Thing, line: Size) {
  require same_but_for_stars(was, now) and at < was.size and line < items(was, at, thing).size

  spec before = items(was, at, thing)[line]
  spec after = items(now, at, thing)[line]
  claim after == before

  same_look(was, now, at, thing)
  prove after.fact == before.fact
  prove after.since == before.since
  same_warning(was, now, at, thing, line, before, after)
}

pub proof fn stars_change_no_checklist(
  was: [Panel],
  now: [Panel],
  at: Size,
  things: [Thing],
  thing: Thing,
) {
  require same_but_for_stars(was, now) and at < was.size
  claim items(now, at, thing) == items(was, at, thing)
  claim every prop in things {
    out_of_shot(now, at, things, thing.id).has(prop)
      == out_of_shot(was, at, things, thing.id).has(prop)
  }

  prove every line, item in items(was, at, thing) { items(now, at, thing)[line] == item } by {
    same_item(was, now, at, thing, line)
  }

  prove every prop in things { look_at(now, at, prop) == look_at(was, at, prop) } by {
    same_look(was, now, at, prop)
  }
}

pub proof fn stars_change_no_link(was: [Panel], now: [Panel], by: Order, at: Size, thing: Thing) {
  require same_but_for_stars(was, now) and at < was.size
  claim previous_appearance(now, by, at, thing.id) == previous_appearance(was, by, at, thing.id)
  claim next_appearance(now, by, at, thing.id) == next_appearance(was, by, at, thing.id)
  claim every there in 0..was.size {
    likeness(now, there, at, thing) == likeness(was, there, at, thing)
  }

  same_looks(was, now, thing)
}

pub proof fn stars_change_no_contradiction(was: [Panel], now: [Panel], things: [Thing]) {
  require same_but_for_stars(was, now)
  claim every it: Contradiction {
    in_story(now, things).has(it) == in_story(was, things).has(it)
  }

  prove every at in 0..was.size {
    every thing in things {
      every problem: Problem {
        is_real(now, at, thing, problem) == is_real(was, at, thing, problem)
      }
    }
  } by {
    same_problem(was, now, at, thing)
  }
}

// `references` itself claims that none is offered twice.
pub proof fn stars_only_reorder_references(was: [Panel], now: [Panel], at: Size, thing: Thing) {
  require same_but_for_stars(was, now) and at < was.size
  claim every other: Size {
    references(now, at, thing).has(other) == references(was, at, thing).has(other)
  }

  same_looks(was, now, thing)
}
