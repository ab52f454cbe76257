import test_tabs { BrowserTab, css }
import ../../rules/script/cases
import ./script { open_previewing }

with test_tabs

fn read_preview(tab: BrowserTab, part: Str) -> List<Text> { tab.texts(css(".outcome .{part} p")) }

test "a new panel is shown in full, with the giver that's been worked out" {
  tab = open_previewing(cases.road_north)
  expect read_preview(tab, "scenes")
    == ["The road north New", "When: Two days later", "Happens: last in the story"]
  expect read_preview(tab, "panels") == [
    "3.1.1 New",
    "What happens: Ren takes the lantern.",
    "Scene: The road north, first",
    "With: Ren, Mio, Moon lantern",
    "Says: My turn.",
    "Records: Ren: Cheek scarred",
    "Records: Moon lantern: From Mio to Ren",
  ]
  expect tab.texts(css(".outcome h2")) == ["New states · 1", "Scenes · 1", "Panels · 1"]
  expect tab.stored(:unsent, "series") is none
}

test "a flashback's preview names its new state, and the art that it would spoil" {
  tab = open_previewing(cases.the_roof)
  expect read_preview(tab, "states") == ["Ren: Cheek “grazed”"]
  expect read_preview(tab, "scenes") == ["The roof New", "Happens: just before “The last lesson”"]
  expect tab.texts(css(".appearing b"))
    == ["1.1.2 · Ren", "1.1.3 · Ren", "1.2.1 · Ren", "2.2.2 · Ren"]
  expect read_preview(tab, "appearing")[1]
    == "Inked differently from the story: The art has “Cheek unmarked”, but the story calls for “Cheek grazed”."
  expect read_preview(tab, "going").is_empty()
}

test "a revised panel shows what it was, and what would be dropped" {
  tab = open_previewing(cases.the_river)
  expect read_preview(tab, "dropped") == ["1.3.2", "Drops: Willow Bridge: Railing broken"]
  expect tab.texts(css(".panels del"))
    == ["Ren is thrown against the railing.", "Ren, Willow Bridge"]
  expect tab.texts(css(".appearing :is(b, .muted)")) == [
    "1.3.2 · Ren",
    "Still in the inked art:",
    "1.3.2 · Willow Bridge",
    "Inked differently from the story:",
  ]
}

test "dropped ends and handovers are named, as are moves and the contradictions that would go" {
  tab = open_previewing("""
    Scene: The fire
    When:
    Before: The last lesson
    2.2.4 Iwao stays to hold up the beam.
    Was: 2.2.3
    With: Master Iwao, Workshop
    Says: Go on.
    2.3.3 Mio mends the lantern.
    Was: 2.3.3
    """)
  expect read_preview(tab, "dropped") == [
    "2.2.4, which was 2.2.3",
    "Drops: Master Iwao: Robe sooty · Dies",
    "2.3.3",
    "Drops: Moon lantern: Paper patched · From Ren to Mio",
  ]
  expect tab.texts(css(".going b")) == ["2.3.3 · Moon lantern", "2.4.3 · Master Iwao"]
  expect read_preview(tab, "scenes") == [
    "The fire Altered",
    "When: Three years ago, that night (nothing)",
    "Happens: just before “The last lesson”",
  ]
  expect read_preview(tab, "panels").has("Scene: The shrine steps The fire, straight after 2.2.4")
}
