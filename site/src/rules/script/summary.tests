import ../../sample/sample
import ../art_edits
import ./cases { panel_at, proposed }
import ./writing { chapter_script }

fn of_sample(text: Str) -> Summary { summarize(proposed(sample.series(), text)) }

fn flags(series: Series, listed: [Contradiction]) -> List<(Text, Id, Trouble)> {
  listed.map(it => (series.story()[it.at].place.short(), it.thing, trouble(it.problem)))
}

test "a flashback spoils finished art, though art that was wrong already is no news" {
  proposal = proposed(sample.series(), cases.the_roof)
  summary = summarize(proposal)
  expect flags(proposal.after, summary.appearing)
    == ["1.1.2", "1.1.3", "1.2.1", "2.2.2"].map(it => (Text(it), Text("ren"), Trouble.misdrawn))
  expect summary.going.is_empty()
  expect summary.states == [NewState { thing: "Ren", detail: "Cheek", state: "grazed" }]
  expect summary.scenes == [SceneChange { at: 1, old_time: none, is_moved: false }]
  expect summary.panels.map(it => (it.was, it.now.panel.caption[..])) == [(none, "Ren slips.")]
}

test "a contradiction goes when it's put right, and not when its panel is renumbered" {
  text = chapter_script(sample.series(), 2)
    .replace("from Ren to Mio", "to Mio")
    .replace("2.4.3 The", "2.5.1 The")
  summary = of_sample(text)
  expect flags(sample.series(), summary.going) == [("2.3.3", "lantern", :wrong_giver)]
  expect summary.appearing.is_empty()
  expect summary.panels.map(it => it.now.panel.place.short()) == ["2.3.3", "2.5.1"]
}

test "a script spoils no art in a panel that's back in pencil" {
  expect of_sample(cases.the_river).appearing.size == 2
  var series = sample.series()
  art_edits.return_to_pencil(edit series, "1.3.2")
  expect summarize(proposed(series, cases.the_river)).appearing.is_empty()
}

test "only a scene that's sent somewhere else has moved" {
  expect of_sample("Scene: The fire\nBefore: Setting out") == Summary {}
  expect of_sample("Scene: The fire\nBefore: Two strays").scenes
    == [SceneChange { at: 0, old_time: "Three years ago, that night", is_moved: true }]
}

test "an event that's replaced is dropped, and one that's repeated isn't" {
  text = """
    Scene: Ambush on the bridge
    1.3.1
    Was: 1.3.1
    With: Moon lantern
    - Moon lantern: Paper = ripped
    - Moon lantern: Flame = lit
    - Moon lantern: from Mio to The Heron
    """
  was = panel_at(sample.series(), "1.3.1")
  dropped = events_beyond(was, of_sample(text).panels[0].now.panel)
  expect dropped.changes.keys() == ["flame"] and dropped.handovers == was.handovers
}

test "a panel that only changes scene is altered" {
  text =
    chapter_script(sample.series(), 1).replace("1.3.3 Ren", "Scene: Needle and thread\n1.3.3 Ren")
  expect of_sample(text).panels.map(it => (it.was?.scene, it.now.scene, it.now.follows))
    == [("ambush", "mending", none)]
}
