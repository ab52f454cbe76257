import test_tabs { BrowserTab, css, open_tab }
import ../forms/panel_steps { unlist }
import ../steps { count_flagged, read_card }

with test_tabs

test "each contradiction is explained, and counted in the bar" {
  tab = open_tab("/")
  expect count_flagged(tab) == "3"
  tab.click(css("nav a:has(.badge)"))
  expect tab.texts(css("li .place")) == ["1.4.3", "2.3.3", "2.4.3"]
  expect tab.texts(css(".explanation")) == [
    "The art has “Left sleeve torn”, but the story calls for “Left sleeve intact”.",
    "It's recorded as coming from Ren, but The Heron has it at this point.",
    "Master Iwao died in 2.2.3, which is earlier in the story.",
  ]
  expect tab.count(css("figure:first-child .mark")) == 1
  expect tab.count(css("figure:last-child .mark")) == 0
}

test "the desk flags a contradiction on the thing that it's about" {
  tab = open_tab("/?panel=2.4.3")
  expect read_card(tab, "iwao", ".problem b") == ["Appears after the end."]
  expect tab.count(css(".problem")) == 1
}

test "the sample's three contradictions can be put right from the list" {
  tab = open_tab("/?screen=contradictions")
  tab.click("Mark as redrawn")
  tab.click("Edit the change")
  tab.type("From", "The Heron")
  tab.click("Save")
  tab.click("Edit the panel")
  unlist(tab, "Master Iwao")
  tab.click("Save")
  expect tab.is_visible("Nothing to fix") and count_flagged(tab) == ""
}

test "lighting the lantern years too early contradicts what follows" {
  tab = open_tab("/?screen=contradictions")
  tab.click("Edit the panel")
  tab.type("Scene", "The last lesson · Three years ago")
  tab.click("Save")
  expect tab.texts(css("li .place")) == ["1.1.2", "1.4.3", "2.2.2", "2.3.3"]
  expect tab.is_visible("“Flame” is changed to the state that it's already in.")
  expect tab.is_visible("The art has “Flame unlit”, but the story calls for “Flame lit”.")
}

test "a double click marks only one panel as redrawn" {
  tab = open_tab("/?screen=story")
  tab.click("Move “Ambush on the bridge” earlier")
  tab.visit("/?screen=contradictions")
  before = tab.count(css(".explanation"))
  expect tab.texts(css("li:nth-child(-n+2) button")) == ["Mark as redrawn", "Mark as redrawn"]
  tab.double_click(css("li:first-child button"))
  expect tab.count(css(".explanation")) == before - 1
}

fn begin_change(tab: BrowserTab, panel: Str, thing: Str) {
  tab.visit("/?panel={panel}")
  tab.click("Change {thing} here")
}

test "a prop in a dead man's hands is flagged, and names him" {
  set_time_limit(2m)
  tab = open_tab("/")
  begin_change(tab, "2.3.3", "Moon lantern")
  tab.type("From", "Nobody")
  tab.type("To", "Master Iwao")
  tab.click("Save")
  expect read_card(tab, "lantern", ".problem") == [
    "Comes from the wrong hands. It's recorded as being picked up, but The Heron has it at this point.",
    "Held by someone who has died. Master Iwao died in 2.2.3, which is earlier in the story.",
  ]

  // Two of the panels have two each.
  tab.visit("/?screen=contradictions")
  expect tab.texts(css("li .place")) == ["1.4.3", "2.3.3", "2.3.3", "2.4.3", "2.4.3"]
  expect count_flagged(tab) == "5"
}

test "marking a thing as redrawn counts the panel's own changes, and leaves the rest of its art" {
  set_time_limit(2m)
  tab = open_tab("/?panel=1.2.3")
  tab.click("How Ren was inked")
  tab.type("Cheek", "bandaged")
  tab.click("Save")
  tab.click("How Gray sword was inked")
  tab.type("Blade", "chipped")
  tab.click("Save")
  tab.visit("/?screen=contradictions")
  expect tab.texts(css("li .place"))[..3] == ["1.2.3", "1.2.3", "1.4.3"]
  tab.click(css("li:first-child button"))
  expect tab.texts(css("li .place"))[..2] == ["1.2.3", "1.4.3"]
  expect tab.texts(css(".explanation"))[0]
    == "The art has “Blade chipped”, but the story calls for “Blade keen”."
}
