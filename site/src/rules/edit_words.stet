// The words in which the edits' claims are written. This is only for proofs.
import ./series { Id, Panel, Scene, Series, Thing }
import ./story_lemmas { panels_of }

// Where the panel comes in the story.
pub spec fn position(series: Series, id: Str) -> Int? {
  panels_of(series.scenes).find_where(panel => panel.id == id)
}

pub spec fn has_panel(series: Series, id: Str) -> Bool { position(series, id) is not none }

pub spec fn has_scene(series: Series, id: Str) -> Bool {
  series.scenes.any(scene => scene.id == id)
}

// Some other panel is printed where this one is to go.
pub spec fn is_place_taken(series: Series, panel: Panel) -> Bool {
  panels_of(series.scenes).any(other => other.place == panel.place and other.id != panel.id)
}

// The story has the same panels, in some order. None is lost or doubled, and each has all of its
// own art and changes.
pub spec fn only_reorders(before: Series, after: Series) -> Bool {
  identical(after, Series { ..before, scenes: after.scenes })
    and is_permutation(panels_of(after.scenes), panels_of(before.scenes))
}

// The title and the scenes are as they were, and each scene has as many panels as it had.
pub spec fn same_outline(before: Series, after: Series) -> Bool {
  after.title == before.title
    and after.scenes.size == before.scenes.size
    and every at, was in before.scenes {
      same_heading(was, after.scenes[at]) and after.scenes[at].panels.size == was.panels.size
    }
}

pub spec fn same_heading(was: Scene, now: Scene) -> Bool {
  now.id == was.id and now.title == was.title and now.time == was.time
}

// The panel with this id has changed in a way that `is_right` allows, and no other panel or scene
// has. If there's no such panel, none has changed.
pub spec fn revises(
  before: Series,
  after: Series,
  id: Str,
  is_right: fn(Panel, Panel) -> Bool,
) -> Bool {
  at = position(before, id) else return identical(after, before)
  (was, now) = (panels_of(before.scenes), panels_of(after.scenes))
  same_outline(before, after)
    and identical(after.things, before.things)
    and now.size == was.size
    and is_right(was[at], now[at])
    and every other in 0..was.size { other == at or identical(now[other], was[other]) }
}

// Every panel is where it was, and has changed in a way that `is_right` allows.
pub spec fn revises_all(before: Series, after: Series, is_right: fn(Panel, Panel) -> Bool) -> Bool {
  same_outline(before, after) and every at, scene in before.scenes {
    every index, was in scene.panels { is_right(was, after.scenes[at].panels[index]) }
  }
}

pub spec fn has_detail(thing: Thing, id: Str) -> Bool {
  thing.details.any(detail => detail.id == id)
}

// All that happens in the panel is as it was, but for what was about these things, which has gone.
pub spec fn forgets(was: Panel, now: Panel, things: [Thing]) -> Bool {
  (every id: Id {
    if things.any(thing => thing.id == id) {
      not now.handovers.has(id) and not now.exits.has(id)
    } else {
      now.handovers.get(id) == was.handovers.get(id) and now.exits.has(id) == was.exits.has(id)
    }
  })
    and every id: Id {
      now.changes.get(id)
        == if things.any(thing => has_detail(thing, id)) { none } else { was.changes.get(id) }
    }
}

// The thing has the same changes, handover and end in both.
pub spec fn same_happens(was: Panel, now: Panel, thing: Thing) -> Bool {
  now.handovers.get(thing.id) == was.handovers.get(thing.id)
    and now.exits.has(thing.id) == was.exits.has(thing.id)
    and every id: Id {
      not has_detail(thing, id) or now.changes.get(id) == was.changes.get(id)
    }
}

// The art no longer has the thing or its star, and has all else as it was.
pub spec fn is_painted_out(was: Panel, now: Panel, thing: Str) -> Bool {
  (now.inked is none) == (was.inked is none) and every id: Id {
    now.drawn(id) == if id == thing { none } else { was.drawn(id) }
      and now.favorites.has(id) == (id != thing and was.favorites.has(id))
  }
}

// They're the same, apart from the art, its stars and what happens in them.
pub spec fn same_setup(a: Panel, b: Panel) -> Bool {
  identical(a, Panel {
    ..b,
    changes: a.changes,
    handovers: a.handovers,
    exits: a.exits,
    inked: a.inked,
    favorites: a.favorites,
  })
}
