import test_tabs { BrowserTab, css, open_tab, role }
import ../../steps { count_flagged, read_card }

with test_tabs

test "in the flashback the sleeve isn't torn yet, though the reader has seen it torn" {
  tab = open_tab("/?panel=1.4.2")
  expect read_card(tab, "ren", ".fact") == ["Left sleeve intact", "Cheek unmarked"]
  expect read_card(tab, "ren", ".not-yet") == [
    "Not torn yet. The reader saw that in 1.2.3, but it happens later.",
    "Not cut yet. The reader saw that in 1.2.3, but it happens later.",
  ]
  expect read_card(tab, "lantern", ".fact") == ["Paper whole", "Flame unlit", "Held by Master Iwao"]
  expect read_card(tab, "lantern", ".not-yet b")
    == ["Not ripped yet.", "Not lit yet.", "Not held by The Heron yet."]
  expect tab.count(css("[data-card] .portrait .mark")) == 0
}

test "each line says since when it has been true" {
  tab = open_tab("/?panel=2.3.3")
  expect read_card(tab, "lantern", ".fact") == ["Paper patched", "Flame unlit", "Held by Mio"]
  expect read_card(tab, "lantern", ".since") == ["changes here", "since 1.3.1", "changes here"]
  expect tab.count(css(".not-yet")) == 0
  tab.visit("/?panel=1.2.1")
  expect read_card(tab, "ren", ".since") == ["from the start", "from the start"]
}

test "a character is reminded of a prop that's out of shot" {
  expect read_card(open_tab("/?panel=2.3.2"), "heron", ".carried")
    == ["Also has, out of shot: Moon lantern"]
  expect read_card(open_tab("/?panel=2.3.1"), "heron", ".carried").is_empty()
}

fn carried_after_reload(tab: BrowserTab, panel: Str, character: Str) -> List<Text> {
  tab.visit("/?panel={panel}")
  expect tab.count(css("[data-card={character}]")) == 1
  read_card(tab, character, ".carried")
}

fn toggle_destroyed(tab: BrowserTab, panel: Str, prop: Str) {
  tab.visit("/?panel={panel}")
  tab.click("Change {prop} here")
  tab.click("Is destroyed here")
  tab.click("Save")
}

fn open_with_destroyed(panel: Str, prop: Str) -> BrowserTab {
  tab = open_tab("/")
  toggle_destroyed(tab, panel, prop)
  tab
}

test "a destroyed prop isn't had out of shot, until that's undone" {
  tab = open_with_destroyed("1.2.3", "Gray sword")
  tab.press("right")
  expect tab.texts(css("h1")) == ["Chapter 1, page 3, panel 1"]
  expect read_card(tab, "heron", ".carried").is_empty()
  tab.click("Undo")
  expect read_card(tab, "heron", ".carried") == ["Also has, out of shot: Gray sword"]
}

test "a prop that's no longer destroyed is had out of shot again" {
  set_time_limit(2m)
  tab = open_with_destroyed("1.2.3", "Gray sword")
  expect carried_after_reload(tab, "1.3.1", "heron").is_empty()
  toggle_destroyed(tab, "1.2.3", "Gray sword")
  expect carried_after_reload(tab, "1.3.1", "heron") == ["Also has, out of shot: Gray sword"]
}

test "a flashback that's printed after a prop is destroyed still has it" {
  tab = open_with_destroyed("1.2.3", "Gray sword")
  expect carried_after_reload(tab, "2.2.1", "heron") == ["Also has, out of shot: Gray sword"]
}

test "a character keeps the props that aren't destroyed" {
  set_time_limit(2m)
  tab = open_with_destroyed("1.2.3", "Gray sword")
  tab.visit("/?panel=2.1.3")
  tab.click("Edit panel")
  tab.type(css("#cast"), "her")
  tab.click(role(:option, "The Heron"))
  tab.click("Save")
  expect carried_after_reload(tab, "2.1.3", "heron") == ["Also has, out of shot: Moon lantern"]
}

test "a scene that's moved to after a prop is destroyed loses it" {
  tab = open_with_destroyed("1.2.3", "Gray sword")
  tab.visit("/?screen=story")
  tab.click("Move “The fire” later")
  tab.click("Move “The fire” later")
  expect tab.texts(css(".scene h2"))[3..5] == ["Ambush on the bridge", "The fire"]
  expect carried_after_reload(tab, "2.2.1", "heron") == ["Also has, out of shot: Moon lantern"]
}

test "a destroyed prop keeps its own lines, and is only flagged for appearing" {
  tab = open_with_destroyed("1.2.3", "Gray sword")
  expect read_card(tab, "sword", ".fact") == ["Blade keen", "Held by The Heron"]
  expect read_card(tab, "sword", ".problem").is_empty()
  tab.visit("/?panel=2.3.1")
  expect read_card(tab, "sword", ".fact") == ["Blade keen", "Held by The Heron"]
  expect read_card(tab, "sword", ".references .place") == ["1.2.3"]
  expect read_card(tab, "sword", ".problem b") == ["Appears after the end."]
  tab.visit("/?screen=contradictions")
  expect tab.texts(css("li .place")) == ["1.4.3", "2.3.1", "2.3.2", "2.3.3", "2.4.3"]
  ending = "Gray sword was destroyed in 1.2.3, which is earlier in the story."
  expect tab.texts(css(".explanation"))[1..3] == [ending, ending]
}

fn link(tab: BrowserTab, side: Str, thing: Str) -> List<Text> {
  tab.texts(css(".{side} [data-thing={thing}] :is(.place, small)"))
}

test "a shattered sword is no reference for a whole one, nor the reverse, until that's undone" {
  set_time_limit(2m)
  tab = open_with_destroyed("1.2.3", "Gray sword")
  expect read_card(tab, "sword", ".references .place") == ["2.3.1"]
  expect link(tab, "before", "sword") == ["1.2.2", "Not destroyed"]
  expect count_flagged(tab) == "5"
  tab.press("left")
  expect read_card(tab, "sword", ".references")
    == ["No reference: no other inked panel matches exactly."]
  expect link(tab, "after", "sword") == ["1.2.3", "Destroyed"]
  tab.click("Undo")
  expect read_card(tab, "sword", ".references .place") == ["1.2.3", "2.3.1"]
  expect link(tab, "after", "sword") == ["1.2.3", "Same as here"]
}

test "a link across a death says so after the other differences, and not between two after it" {
  tab = open_tab("/?panel=1.4.3")
  expect link(tab, "after", "iwao") == ["2.2.3", "Robe sooty · Dead"]
  tab.visit("/?panel=2.2.3")
  expect link(tab, "before", "iwao") == ["1.4.3", "Robe clean · Alive"]
  expect link(tab, "after", "iwao") == ["2.4.3", "Same as here"]
}

test "a living character's references stop short of the panel that he dies in" {
  tab = open_tab("/?panel=1.3.1")
  for label in ["Change The Heron here", "Dies here", "Save"] { tab.click(label) }
  tab.visit("/?panel=2.2.1")
  expect read_card(tab, "heron", ".references .place") == ["1.2.2", "1.2.3"]
}

test "a link across an end to art that's wrong says only that" {
  tab = open_tab("/?panel=1.4.3")
  for label in ["Change Ren here", "Dies here", "Save"] { tab.click(label) }
  tab.press("left")
  expect link(tab, "after", "ren") == ["1.4.3", "Inked wrongly"]
}

test "a handover doesn't bring back a destroyed prop, and its earlier holder still had it" {
  tab = open_with_destroyed("1.2.1", "Moon lantern")
  expect carried_after_reload(tab, "2.3.2", "heron").is_empty()
  expect carried_after_reload(tab, "2.4.2", "iwao") == ["Also has, out of shot: Moon lantern"]
}

test "the references match exactly, so the panel that was inked wrongly isn't one" {
  tab = open_tab("/?panel=1.4.2")
  expect read_card(tab, "ren", ".references .place") == ["2.4.1", "2.2.2", "1.1.2", "1.1.3"]
  tab.click("Show all 5")
  expect read_card(tab, "ren", ".references .place")
    == ["2.4.1", "2.2.2", "1.1.2", "1.1.3", "1.2.1"]
  expect read_card(tab, "lantern", ".references .place") == ["1.4.1"]
}

test "a look that has never been inked has no reference" {
  expect read_card(open_tab("/?panel=2.3.2"), "heron", ".references")
    == ["No reference: no other inked panel matches exactly."]
}

test "the portrait has this panel's marks, and a left sleeve is on the reader's right" {
  tab = open_tab("/?panel=1.3.3")
  expect tab.count(css(".portrait .mark")) == 2
  expect tab.attribute(css(".portrait [data-mark=tear]"), "transform") == "translate(75 96)"
}

test "a right arm is on the reader's left" {
  tab = open_tab("/?panel=2.2.2")
  expect tab.attribute(css("[data-card=mio] .portrait .mark"), "transform") == "translate(25 96)"
}

test "only the one who dies in a panel is said to" {
  tab = open_tab("/?panel=2.2.3")
  expect read_card(tab, "iwao", "p > .badge") == ["Dies here"]
  expect read_card(tab, "workshop", "p > .badge").is_empty()
}

test "a flashback is warned that a prop hasn't been put down yet" {
  tab = open_tab("/?panel=1.3.1")
  tab.click("Change Moon lantern here")
  tab.type("To", "Nobody")
  tab.click("Save")
  tab.visit("/?panel=1.4.2")
  expect read_card(tab, "lantern", ".not-yet b").last() == "Not put down yet."
}

test "the moments before a scar are warned of it, and the other warnings stay as they were" {
  set_time_limit(2m)
  tab = open_tab("/?screen=cast&thing=ren")
  for label in ["Edit", "Add a detail"] { tab.click(label) }
  tab.type(css("[aria-label='Detail '] .name"), "Brow")
  tab.type(css("[aria-label='Detail Brow'] .state input"), "smooth")
  tab.click("Save")
  tab.visit("/?panel=2.2.2")
  tab.click("Change Ren here")
  tab.type("Brow", "Something new…")
  tab.type("New state", "scarred")
  tab.click("Save")

  tab.visit("/?panel=1.4.2")
  expect read_card(tab, "ren", ".fact").last() == "Brow smooth"
  expect read_card(tab, "ren", ".not-yet") == [
    "Not torn yet. The reader saw that in 1.2.3, but it happens later.",
    "Not cut yet. The reader saw that in 1.2.3, but it happens later.",
    "Not scarred yet. The reader saw that in 1.3.3, but it happens later.",
  ]
  tab.visit("/?panel=2.4.1")
  expect read_card(tab, "ren", ".not-yet").last()
    == "Not scarred yet. The reader saw that in 2.2.2, but it happens later."
}

test "a prop that the reader has only seen in later hands is warned of" {
  tab = open_tab("/?panel=1.3.1")
  for label in ["Change Moon lantern here", "Changes hands here", "Save"] { tab.click(label) }
  tab.visit("/?panel=1.4.1")
  expect read_card(tab, "lantern", ".fact").last() == "Held by Master Iwao"
  expect read_card(tab, "lantern", ".not-yet").last()
    == "Not held by Ren yet. The reader saw that in 1.3.1, but it happens later."
}
