import ../../sample/sample
import ../art_edits
import ../cast_edits
import ../scene_edits
import ../series { Handover, Panel, State }
import ../soundness { is_sound }
import ./cases { panel_at, proposed }

fn after(text: Str) -> Series {
  made = proposed(sample.series(), text).after
  expect is_sound(made)
  made
}

fn mistakes(text: Str, series: Series = sample.series()) -> List<Text> {
  :faulty(found) = propose(series, text, "new") else return []
  found.map(it => "{it.line}: {it.text}")
}

// Its first line is the fourth of the script.
fn in_a_panel(lines: Str) -> List<Text> {
  mistakes("Scene: Next\n3.1.1\nWith: Ren, Moon lantern, Workshop\n{lines}")
}

test "scenes come in story order, and so do givers" {
  made = after(cases.left_behind)
  expect made.scenes[7..].map(it => it.title) == ["Left behind", "The road north"]
  expect made.story()[23..].map(it => it.place.short()) == ["2.4.3", "3.1.2", "3.1.1", "3.1.3"]
  expect made.story()[24..].map(it => it.handovers.get("sword"))
    == [Handover { from: "heron", to: "ren" }, Handover { from: "ren", to: "mio" }, none]
  expect made.story()[24..].map(it => it.exits) == [["heron"], [], ["sword"]]
}

test "a revised panel keeps its art, scan, ticks, shot and effect, and nothing else" {
  var series = sample.series()
  art_edits.set_scan(edit series, "1.3.1", "scan")
  art_edits.tick(edit series, "1.3.1", :state("hat", "whole"), true)
  was = panel_at(series, "1.3.1")
  now = panel_at(proposed(series, "Scene: the FIRE\n2.2.9\nWas: 1.3.1").after, "2.2.9")
  expect now == Panel {
    id: "1.3.1",
    place: now.place,
    inked: was.inked,
    picture: "scan",
    ticked: was.ticked,
    shot: was.shot,
    effect: :night,
  }
}

test "a state is added once, and one that's known is never respelled" {
  made = after("""
    Scene: Next
    3.1.1
    With: Ren, REN
    - ren: cheek = Grazed
    - ren: left sleeve = TORN
    3.1.2
    With: Ren
    - Ren: Cheek = grazed
    """)
  expect made.things[0].details[0] == sample.series().things[0].details[0]
  expect made.things[0].details[1].states[3..]
    == [State { id: "new-3", name: "Grazed", mark: :tear }]
  expect made.story()[24..].map(it => (it.cast.size, it.changes["cheek"][..]))
    == [(1, "new-3"), (1, "new-3")]
}

test "a scene's label is only set by When, and it can move before one that's named later" {
  made = after("""
    Scene: two strays
    Scene: The fire
    When:
    Before: Dusk
    Scene: Dusk
    When: Early
    When: Late
    """)
  expect [0, 6, 7].map(at => made.scenes[at].heading())
    == ["Two strays · Seven years ago", "The fire", "Dusk · Late"]
}

test "every mistake is listed, by its line" {
  expect mistakes(cases.five_mistakes) == [
    "3: Nothing under Cast is called “Moi”.",
    "4: Ren has no detail called “Nose”.",
    "5: Gray sword isn't in this panel's “With:” line.",
    "7: Moon lantern is handed over twice in this panel.",
    "8: There's already a panel 2.4.3. Choose another number, or revise it with “Was: 2.4.3”.",
  ]
}

test "what the forms refuse is a mistake" {
  idle = "4: It has to go to someone else, since it comes from"
  expect in_a_panel("- Moon lantern: from Ren to Ren") == ["{idle} Ren here."]
  expect in_a_panel("- Moon lantern: from nobody to nobody") == ["{idle} nobody here."]
  expect in_a_panel("- Moon lantern: to Mio") == ["{idle} Mio here."]
  expect in_a_panel("- Workshop: to Ren") == ["4: Only a prop can change hands."]
  expect in_a_panel("- Moon lantern: {each("to Workshop", "from Workshop to Ren")}")
    == ["4: Only a character can hold a prop, and Workshop is a room."]
  expect in_a_panel("- Ren: Cheek =") == ["4: Give the new state a name."]
  expect in_a_panel("Scene:\n3.1.2") == ["4: Give the scene a title."]
  expect in_a_panel(each("- Ren: destroyed", "- Workshop: dies"))
    == ["4: A character “dies”, and a prop or a room is “destroyed”."]
}

test "what's unknown or said twice is a mistake" {
  expect in_a_panel("Before: The flood") == ["4: No scene is called “The flood”."]
  expect in_a_panel("Before: next") == ["4: A scene can't come before itself."]
  expect in_a_panel("Was: 9.9.9") == ["4: There's no panel 9.9.9."]
  expect in_a_panel("3.1.2\nWas: 3.1.1") == ["5: There's no panel 3.1.1."]
  expect in_a_panel("- Ren: Cheek = cut\n- ren: cheek = cut")
    == ["5: “Cheek” is changed twice in this panel."]
  expect in_a_panel("Was: 1.1.1\n3.1.2\nWas: 1.1.1")
    == ["6: Panel 1.1.1 is already claimed on line 4."]
  expect in_a_panel("3.1.1") == ["4: The panel on line 2 is at 3.1.1 too."]
}

test "a mistake in one handover isn't blamed on the next" {
  back = "\n3.1.3\nWith: Moon lantern\n- Moon lantern: to Mio"
  expect in_a_panel("- Moon lantern: to Rne{back}") == ["4: Nothing under Cast is called “Rne”."]
  expect in_a_panel("3.1.x\nWith: Moon lantern\n- Moon lantern: to Ren{back}").size == 1
}

test "two panels can swap places, and a contradiction is no mistake" {
  made = after("Scene: Setting out\n1.1.2\nWas: 1.1.1\n1.1.1\nWas: 1.1.2\nWith: Master Iwao")
  expect made.scenes[3].panels.map(it => it.place.short()) == ["1.1.2", "1.1.1", "1.1.3"]
}

test "two scenes with one title are told apart by number" {
  var series = sample.series()
  scene_edits.put_scene(edit series, "fire", "two strays", "")
  expect mistakes("Scene: Two strays\n3.1.1", series)
    == [`1: 2 scenes are called “Two strays”. Say which, from "Two strays" #1 to #2.`]
  expect mistakes(`Scene: "The fire" #2`, series) == ["1: No scene is called “The fire”."]
  expect proposed(series, "Scene: \"Two strays\" #2\n3.1.1").after.scene_of("new-1")?.id == "fire"
}

test "a proposal only goes into the series that it was made for" {
  var series = sample.series()
  proposal = proposed(series, cases.road_north)
  cast_edits.remove_thing(edit series, "shrine")
  expect take_in(edit series, proposal) fails Refusal.changed_elsewhere
  series = sample.series()
  take_in(edit series, proposal)
  expect series == proposal.after and series.story().size == 25
}

// Most of these are only right in the company of some of the others.
const loose_lines: List<Text> = [
  "Scene: The fire",
  "Scene: Next",
  "Scene:",
  `Scene: "Next" #2`,
  "When: Now",
  "Before: Next",
  "Before: The fire",
  "3.1.1",
  "3.1.2",
  "2.2.1",
  "3.x",
  "Was: 2.2.1",
  "Was: 1.3.1",
  "Was: 3.1.1",
  "With: Ren, Moon lantern",
  "With: Moi",
  "- Ren: Cheek = new",
  "- Ren: dies",
  "- Ren: to Mio",
  "- Moon lantern: to Ren",
  "- Moon lantern: to Moi",
  "- Moon lantern: from Workshop to nobody",
]

test "any jumble of lines has mistakes, or makes a series that hangs together" (
  picks: List<u8>,
  stray: Text,
) {
  set_time_limit(2m)
  text = picks.map(it => loose_lines.get(it % 23) else stray).join("\n")
  match propose(sample.series(), text, "new") {
    :ready(proposal) => expect is_sound(proposal.after)
    :faulty(found) => expect found.all(it => 1 <= it.line <= text.lines().size)
  }
}
