import json
import ../../sample/sample
import ../cast_edits
import ../model { Step, apply }
import ../panel_edits
import ../scene_edits
import ../series { State }
import ./cases { proposed }
import ./names { Piece, awkward }
import ./proposal { take_in }

fn check_own_scripts(original: Series) {
  for chapter in Set.of(original.story().map(it => it.place.chapter)) {
    proposal = proposed(original, chapter_script(original, chapter))
    expect proposal.after == original
    var taken = original
    take_in(edit taken, proposal)
    expect json.encode(taken) == json.encode(original)
  }
}

test "a chapter is written in reading order, with each scene's label once" {
  text = chapter_script(sample.series(), 2)
  expect text.starts_with("Scene: Needle and thread\nWhen: After midnight\n\n2.1.1 Ren comes home")
  expect text.count("Was: ") == 12
  expect text.ends_with("""
    2.3.3 Mio mends the lantern.
    Was: 2.3.3
    With: Mio, Ren, Moon lantern, Hill shrine
    Says: Give it here.
    - Moon lantern: Paper = patched
    - Moon lantern: from Ren to Mio

    Scene: Two strays
    When: Seven years ago

    2.4.1 Two children wait out the rain.
    Was: 2.4.1
    With: Ren, Mio, Hill shrine

    2.4.2 An old man stops for them.
    Was: 2.4.2
    With: Master Iwao, Ren, Mio, Hill shrine
    Says: Can you fold paper?

    Scene: The shrine steps

    2.4.3 The lantern is lit again.
    Was: 2.4.3
    With: Mio, Master Iwao, Ren, Moon lantern, Hill shrine
    - Moon lantern: Flame = lit

    """)
  check_own_scripts(sample.series())
}

test "awkward names, a shared title and a dragged panel all come back unchanged" {
  var series = sample.series()
  (series.things[1].name, series.things[3].name) = (`Mio, "the fox": a = b`, "nobody")
  scene_edits.put_scene(edit series, "fire", "Two strays", "That night")
  panel_edits.move_panel(edit series, "1.2.1", "ambush", none)
  check_own_scripts(series)
  expect chapter_script(series, 1).contains(`- Moon lantern: from Ren to "nobody"`)
  expect chapter_script(series, 2).contains(`from Ren to "Mio, ""the fox"": a = b"`)
  expect chapter_script(series, 2).contains("Scene: \"Two strays\" #2\nWhen: That night")
}

test "a handover that deleted characters have left from nobody to nobody comes back unchanged" {
  var series = sample.series()
  for id in ["ren", "mio"] { cast_edits.remove_thing(edit series, id) }
  expect chapter_script(series, 2).contains("- Moon lantern: from nobody to nobody")
  check_own_scripts(series)
}

// Gives every name and every word one of these texts, in turn.
fn reword(edit series: Series, texts: [Text]) {
  var turn = 0
  for edit thing in series.things {
    thing.name = next(texts, edit turn)
    for edit detail in thing.details {
      detail.name = next(texts, edit turn)
      detail.states = detail.states.map(it => State { ..it, name: next(texts, edit turn) })
    }
  }

  for edit scene in series.scenes {
    (scene.title, scene.time) = (next(texts, edit turn), next(texts, edit turn))
    for edit panel in scene.panels {
      (panel.caption, panel.dialogue) = (next(texts, edit turn), next(texts, edit turn))
    }
  }
}

fn next(texts: [Text], edit turn: Int) -> Text {
  turn += 1
  texts[turn % texts.size]
}

test "a chapter's own script changes nothing, after any edits and with any words" (
  steps: List<Step>,
  picks: List<List<Piece>>,
) {
  set_time_limit(4m)
  var series = sample.series()
  for step in steps { apply(edit series, step) }
  if not picks.is_empty() { reword(edit series, picks.map(it => awkward(it))) }
  check_own_scripts(series)
}
