// The series that a first visit opens with. It has three mistakes in it, for the page to find.
import ../rules/art_edits
import ../rules/series { Handover, Look, Number, Panel, Place, Scene, Series }
import ../rules/staging { Effect, Shot }
import ./cast

const still_in_pencil = ["1.4.2", "2.1.3", "2.2.3", "2.3.2", "2.3.3", "2.4.2", "2.4.3"]

pub fn series() -> Series {
  var made = Series {
    title: "The Moon Lantern",
    things: cast.things(),
    scenes: [strays(), lesson(), fire(), setting_out(), ambush(), mending(), dawn()],
  }

  ink_all(edit made) catch _ { panic("the sample names a panel that it doesn't have") }
  made
}

fn ink_all(edit made: Series) {
  for sketch in made.story() {
    if not still_in_pencil.has(sketch.id) { art_edits.ink(edit made, sketch.id) }
  }

  // The first mistake: someone drew the torn sleeve in a flashback.
  art_edits.record_art(edit made, "1.4.3", "ren", Look { states: ["torn", "unmarked"] })
}

// `who` has the ids of the cast, with spaces between them.
fn panel(
  at: (Number, Number, Number),
  who: Str,
  caption: Str,
  says: Str = "",
  shot: Shot = :medium,
  effect: Effect = :calm,
) -> Panel {
  place = Place { chapter: at.0, page: at.1, number: at.2 }
  ids = who.words().list().map(id => Text(id))
  Panel { id: place.short(), place, cast: ids, caption, dialogue: says, shot, effect }
}

fn changing(take original: Panel, changes: [(Str, Str)]) -> Panel {
  Panel { ..original, changes: Map.of(changes, ((detail, state)) => (Text(detail), Text(state))) }
}

fn passing_lantern(take original: Panel, from: Str, to: Str) -> Panel {
  original.handovers["lantern"] = Handover { from, to }
  original
}

fn strays() -> Scene {
  Scene {
    id: "strays",
    title: "Two strays",
    time: "Seven years ago",
    panels: [
      panel(
        (2, 4, 1),
        "ren mio shrine",
        "Two children wait out the rain.",
        shot: :wide,
        effect: :rain,
      ),
      panel(
        (2, 4, 2),
        "iwao ren mio shrine",
        "An old man stops for them.",
        says: "Can you fold paper?",
        effect: :rain,
      ),
    ],
  }
}

fn lesson() -> Scene {
  gift = panel(
    (1, 4, 3),
    "iwao ren lantern workshop",
    "The lantern changes hands.",
    says: "Then it's yours.",
  )
  Scene {
    id: "lesson",
    title: "The last lesson",
    time: "Three years ago",
    panels: [
      panel((1, 4, 1), "iwao lantern workshop", "Iwao finishes his last lantern.", shot: :wide),
      panel(
        (1, 4, 2),
        "iwao ren lantern workshop",
        "Ren is shown the moon lantern.",
        says: "Will you keep it lit?",
      ),
      passing_lantern(gift, "iwao", "ren"),
    ],
  }
}

fn fire() -> Scene {
  arson = panel(
    (2, 2, 1),
    "heron workshop",
    "A stranger sets the screens alight.",
    shot: :wide,
    effect: :impact,
  )
  escape = panel(
    (2, 2, 2),
    "mio ren lantern workshop",
    "Mio drags Ren to the door.",
    says: "Don't look back!",
    effect: :impact,
  )
  farewell = panel(
    (2, 2, 3),
    "iwao workshop",
    "Iwao stays to hold up the beam.",
    says: "Go on.",
    shot: :wide,
  )
  Scene {
    id: "fire",
    title: "The fire",
    time: "Three years ago, that night",
    panels: [
      changing(arson, [("screens", "burned")]),
      changing(escape, [("arm", "burned")]),
      Panel { ..changing(farewell, [("robe", "sooty")]), exits: ["iwao"] },
    ],
  }
}

fn setting_out() -> Scene {
  opening = panel((1, 1, 1), "workshop", "The workshop, on the day of the festival.", shot: :wide)
  lighting = panel(
    (1, 1, 2),
    "mio ren lantern workshop",
    "Mio lights the lantern.",
    says: "Straight to the shrine.",
  )
  Scene {
    id: "setting-out",
    title: "Setting out",
    time: "Festival day, dusk",
    panels: [
      changing(opening, [("screens", "boarded up")]),
      changing(lighting, [("arm", "wrapped"), ("flame", "lit")]),
      panel(
        (1, 1, 3),
        "ren lantern",
        "Ren makes a promise.",
        says: "What could go wrong?",
        shot: :close,
      ),
    ],
  }
}

fn ambush() -> Scene {
  strike = panel(
    (1, 2, 3),
    "heron ren sword lantern bridge",
    "One stroke opens sleeve and cheek.",
    effect: :impact,
  )
  theft = panel(
    (1, 3, 1),
    "heron ren lantern bridge",
    "The Heron snatches the lantern.",
    says: "Mine, at last.",
    effect: :night,
  )
  fall = panel(
    (1, 3, 2),
    "ren bridge",
    "Ren is thrown against the railing.",
    shot: :wide,
    effect: :impact,
  )
  Scene {
    id: "ambush",
    title: "Ambush on the bridge",
    time: "Festival night",
    panels: [
      panel(
        (1, 2, 1),
        "ren lantern bridge",
        "One light crosses the river.",
        shot: :wide,
        effect: :night,
      ),
      panel(
        (1, 2, 2),
        "heron sword bridge",
        "Someone is waiting.",
        says: "Put it down, boy.",
        shot: :close,
        effect: :night,
      ),
      changing(strike, [("sleeve", "torn"), ("cheek", "cut")]),
      passing_lantern(changing(theft, [("paper", "ripped"), ("flame", "unlit")]), "ren", "heron"),
      changing(fall, [("railing", "broken")]),
      panel((1, 3, 3), "ren", "Ren remembers.", says: "Master…", shot: :close, effect: :rain),
    ],
  }
}

fn mending() -> Scene {
  stitches = panel((2, 1, 2), "mio ren workshop", "Mio patches him up.", says: "Hold still.")
  Scene {
    id: "mending",
    title: "Needle and thread",
    time: "After midnight",
    panels: [
      panel((2, 1, 1), "mio ren workshop", "Ren comes home empty-handed.", shot: :wide),
      changing(stitches, [("sleeve", "patched"), ("cheek", "bandaged")]),
      panel(
        (2, 1, 3),
        "ren workshop",
        "He knows where he has seen that hat.",
        says: "It was him.",
        shot: :close,
      ),
    ],
  }
}

fn dawn() -> Scene {
  duel =
    panel((2, 3, 2), "heron ren sword shrine", "The sword meets the stone gate.", effect: :impact)
  repair =
    panel((2, 3, 3), "mio ren lantern shrine", "Mio mends the lantern.", says: "Give it here.")
  ending = panel((2, 4, 3), "mio iwao ren lantern shrine", "The lantern is lit again.", shot: :wide)
  Scene {
    id: "dawn",
    title: "The shrine steps",
    time: "The next dawn",
    panels: [
      panel((2, 3, 1), "heron sword lantern shrine", "The Heron climbs the hill.", shot: :wide),
      changing(duel, [("hat", "split"), ("blade", "chipped")]),
      // The second mistake: Ren never took the lantern back from the Heron.
      passing_lantern(changing(repair, [("paper", "patched")]), "ren", "mio"),
      // The third: Iwao died in the fire.
      changing(ending, [("flame", "lit")]),
    ],
  }
}
