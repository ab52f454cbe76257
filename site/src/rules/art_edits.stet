// The ways in which a panel's art, stars, scan and ticks can be changed.
import ./edit_words { has_panel, is_painted_out, position, revises }
import ./edits { Refusal, change_panel }
import ./looks { look_at, only_the_past_counts }
import ./series { Fact, Id, Look, Panel, Series, position_in }
import ./star_lemmas { same_but_for_stars }
import ./story_lemmas { panels_of }

// Records that the panel was drawn as its checklist now says. If the story changes afterward, this
// record is what shows that the art no longer fits.
pub fn ink(edit series: Series, id: Str) {
  claim succeeds == has_panel(old series, id)
  claim revises(old series, series, id, (was, now) => {
    now.inked is some(art)
      and identical(now, with_art(was, art))
      and every thing, _ in art { was.cast.has(thing) }
  })

  // Each thing in the panel is recorded with the look that's due.
  claim if position(old series, id) is some(at) and series.things.all_distinct(it => it.id) {
    every thing in series.things {
      if series.story()[at].cast.has(thing.id) {
        series.story()[at].drawn(thing.id) == look_at(series.story(), at, thing)
      }
    }
  }

  story = series.story()
  at = position_in(story, id) else fail Refusal.missing
  var art = Map<Id, Look>()
  for index, thing in series.things {
    invariant every drawn, _ in art { story[at].cast.has(drawn) }
    invariant if series.things.all_distinct(it => it.id) {
      every done in series.things[..index] {
        not story[at].cast.has(done.id) or art.get(done.id) == look_at(story, at, done)
      }
    }

    if story[at].cast.has(thing.id) { art[thing.id] = look_at(story, at, thing) }
  }

  prove position(series, id) == at
  spec inked = with_art(story[at], art)
  set_art(edit series, id, art)
  spec now = panels_of(series.scenes)
  prove identical(now, story.with_item_at(at, inked))
  prove every thing in series.things { look_at(now, at, thing) == look_at(story, at, thing) } by {
    only_the_past_counts(now, story, at, thing)
  }
}

// A tab that has fallen behind can ink a panel again. What was left over then goes, star and all.
spec fn with_art(panel: Panel, art: Map<Id, Look>) -> Panel {
  Panel { ..panel, inked: art, favorites: panel.favorites.filter(id => panel.cast.has(id)) }
}

fn set_art(edit series: Series, id: Str, art: Map<Id, Look>) {
  claim succeeds == has_panel(old series, id)
  claim revises(old series, series, id, (was, now) => identical(now, with_art(was, art)))

  change_panel(edit series, id, panel => {
    panel.inked = art
    panel.favorites = panel.favorites.filter(thing => panel.cast.has(thing))
  })
}

// Corrects the record of how one thing came out in a panel that's been inked, and that lists it.
pub fn record_art(edit series: Series, id: Str, thing: Str, look: Look) {
  claim succeeds
    == (position(old series, id) is some(at)
      and (old series).story()[at].inked is not none
      and (old series).story()[at].cast.has(thing))
  claim if fails { identical(series, old series) }
  claim if succeeds {
    revises(old series, series, id, (was, now) => {
      identical(now, Panel { ..was, inked: now.inked }) and every other: Id {
        now.drawn(other) == if other == thing { some(look) } else { was.drawn(other) }
      }
    })
  }

  change_panel(edit series, id, panel => {
    if not panel.cast.has(thing) { fail Refusal.missing }
    if edit panel.inked is some(art) { art[thing] = look } else { fail Refusal.missing }
  })
}

// Records that the art has been redrawn without a thing that was taken off the panel's list. If
// another tab has put it back meanwhile, it stays.
pub fn paint_out(edit series: Series, id: Str, thing: Str) {
  claim succeeds == has_panel(old series, id)
  claim revises(old series, series, id, (was, now) => {
    identical(now, Panel { ..was, inked: now.inked, favorites: now.favorites })
      and if was.cast.has(thing) { identical(now, was) } else { is_painted_out(was, now, thing) }
  })

  change_panel(edit series, id, panel => {
    if not panel.cast.has(thing) { clear_art(edit panel, thing) }
  })
}

pub fn clear_art(edit panel: Panel, thing: Str) {
  if edit panel.inked is some(art) { art.retain((id, _) => id != thing) }
  panel.favorites.retain(id => id != thing)
}

pub fn return_to_pencil(edit series: Series, id: Str) {
  claim succeeds == has_panel(old series, id)
  claim revises(old series, series, id, (was, now) => {
    identical(now, Panel { ..was, inked: none, favorites: [] })
  })

  change_panel(edit series, id, panel => {
    panel.inked = none
    panel.favorites.clear()
  })
}

// Sets or clears one thing's star in a panel that's been inked, and that lists it.
pub fn set_favorite(edit series: Series, id: Str, thing: Str, is_favorite: Bool) {
  claim succeeds
    == (position(old series, id) is some(at)
      and (old series).story()[at].inked is not none
      and (old series).story()[at].cast.has(thing))
  claim if fails { identical(series, old series) }
  claim if succeeds {
    revises(old series, series, id, (was, now) => {
      identical(now, Panel { ..was, favorites: now.favorites }) and every other: Id {
        now.favorites.has(other)
          == if other == thing { is_favorite } else { was.favorites.has(other) }
      }
    })
  }

  // So it changes no art, and by star_lemmas no checklist, link or contradiction.
  claim same_but_for_stars((old series).story(), series.story())

  change_panel(edit series, id, panel => {
    if not panel.is_inked() or not panel.cast.has(thing) { fail Refusal.missing }
    panel.favorites.retain(other => other != thing)
    if is_favorite { panel.favorites.push(thing) }
  })
}

pub fn set_scan(edit series: Series, id: Str, scan: Id?) {
  claim succeeds == has_panel(old series, id)
  claim revises(old series, series, id, (was, now) => identical(now, Panel {
    ..was,
    picture: scan,
  }))

  change_panel(edit series, id, panel => panel.picture = scan)
}

pub fn tick(edit series: Series, id: Str, fact: Fact, is_ticked: Bool) {
  claim succeeds == has_panel(old series, id)
  claim revises(old series, series, id, (was, now) => {
    identical(now, Panel { ..was, ticked: now.ticked }) and every other: Fact {
      now.ticked.has(other) == if other == fact { is_ticked } else { was.ticked.has(other) }
    }
  })

  change_panel(edit series, id, panel => {
    panel.ticked.retain(other => other != fact)
    if is_ticked { panel.ticked.push(fact) }
  })
}
