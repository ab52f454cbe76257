import test_tabs { BrowserTab, css, open_tab, role }
import ../rules/series { Series }
import ../sample/sample
import ../steps { count_flagged, go_to, read_card, saved_series }
import ./panel_steps { list, unlist }

with test_tabs

test "a new panel in a flashback is printed late, and looks early" {
  tab = open_tab("/?screen=story")
  tab.click("Add a panel to “The last lesson”")
  expect [tab.value("Chapter"), tab.value("Page"), tab.value("Panel")] == ["1", "4", "4"]
  tab.type("Chapter", "3")
  tab.type(css("#cast"), "mi")
  tab.click(role(:option, "Mio"))
  tab.click("Save")
  expect tab.texts(css("h1")) == ["Chapter 3, page 4, panel 4"]
  expect tab.texts(css(".fact")) == [
    "Left sleeve intact", "Cheek unmarked", "Right arm unhurt", "Robe clean", "Paper whole",
    "Flame unlit", "Held by Ren", "Screens papered",
  ]
}

test "a place that's taken or blank is refused, and what was typed stays" {
  tab = open_tab("/?panel=1.4.2")
  tab.click("Edit panel")
  tab.type("What happens", "A new caption")
  tab.type("Panel", "1")
  tab.click("Save")
  expect tab.is_visible("There's already a panel 1.4.1. Choose another number.")
  tab.type("Panel", "")
  tab.click("Save")
  expect tab.is_visible("Give the chapter, the page and the panel's number.")
  tab.type("Panel", "7")
  tab.click("Save")
  expect tab.texts(css("h1, .caption")) == ["Chapter 1, page 4, panel 7", "A new caption"]
}

test "a form that's canceled changes nothing, and starts afresh" {
  tab = open_tab("/?panel=1.4.2")
  tab.click("Edit panel")
  tab.type("Page", "9")
  tab.press("escape")
  expect tab.is_disabled("Undo")
  tab.click("Edit panel")
  expect tab.value("Page") == "4"
}

test "choosing another scene moves the panel in story time" {
  tab = open_tab("/?panel=1.4.2")
  tab.click("Edit panel")
  tab.type("Scene", "Ambush on the bridge · Festival night")
  tab.click("Save")
  expect tab.is_visible("Left sleeve torn") and tab.is_visible("Held by The Heron")
}

test "taking the dead man out of the panel clears its contradiction" {
  tab = open_tab("/?panel=2.4.3")
  tab.click("Edit panel")
  unlist(tab, "Master Iwao")
  tab.click("Save")
  expect count_flagged(tab) == "2"
}

test "a panel that another tab has deleted isn't brought back by saving its form" {
  (first, second) = (open_tab("/?panel=1.4.2"), open_tab("/?panel=1.4.2"))
  first.click("Edit panel")
  second.click("Edit panel")
  second.click("Delete panel")
  first.click("Save")
  expect first.is_visible("That couldn't be saved, since something that it needs has been deleted.")
  expect second.count(css(".place")) == 23
}

test "a form that another tab has overtaken doesn't erase what that tab recorded" {
  set_time_limit(2m)
  (first, second) = (open_tab("/?panel=1.3.3"), open_tab("/?panel=1.3.3"))
  first.click("Edit panel")
  first.type("What happens", "A new caption")
  second.click("Edit panel")
  second.type(css("#cast"), "mi")
  second.click(role(:option, "Mio"))
  second.click("Save")
  second.click("Change Mio here")
  second.type("Right arm", "burned")
  second.click("Save")
  first.click("Save")
  expect read_card(second, "mio", ".fact") == ["Right arm burned"]
  expect first.is_visible("Another tab has changed this meanwhile. Cancel, and open it again.")
}

test "a form that another tab has overtaken doesn't move the panel back in story time" {
  set_time_limit(2m)
  (first, second) = (open_tab("/?panel=1.4.2"), open_tab("/?panel=1.4.2"))
  first.click("Edit panel")
  second.click("Edit panel")
  second.type("Scene", "Ambush on the bridge · Festival night")
  second.click("Save")
  first.click("Save")
  expect second.is_visible("Left sleeve torn")
  expect first.is_visible("Another tab has changed this meanwhile. Cancel, and open it again.")
}

test "a form is still saved if another tab has only inked its panel" {
  (first, second) = (open_tab("/?panel=1.4.2"), open_tab("/?panel=1.4.2"))
  first.click("Edit panel")
  first.type("What happens", "A new caption")
  second.click("Mark as inked")
  first.click("Save")
  expect second.texts(css(".caption, .progress")) == ["A new caption", "Inked"]
}

fn dropped(tab: BrowserTab) -> List<Text> { tab.texts(css("dialog .dropped li")) }

fn open_without(panel: Str, name: Str) -> BrowserTab {
  tab = open_tab("/?panel={panel}")
  tab.click("Edit panel")
  unlist(tab, name)
  tab
}

test "the form names the changes that would leave with a thing, and Cancel keeps them" {
  tab = open_without("1.2.3", "Ren")
  expect dropped(tab) == ["Ren: Left sleeve torn · Cheek cut"]
  list(tab, "Ren")
  expect tab.count(css(".dropped")) == 0
  unlist(tab, "Ren")
  tab.click("Cancel")
  expect tab.is_disabled("Undo") and tab.is_visible("Left sleeve torn")
}

test "the form names a handover or a death that would leave, and is silent if nothing would" {
  set_time_limit(2m)
  expect dropped(open_without("2.3.3", "Moon lantern")) == ["Moon lantern: Paper patched · To Mio"]
  expect dropped(open_without("2.2.3", "Master Iwao")) == ["Master Iwao: Robe sooty · Dies"]
  expect open_without("1.2.2", "Willow Bridge").count(css(".dropped")) == 0
}

test "a form doesn't drop a change that another tab has recorded since it opened" {
  set_time_limit(2m)
  (first, second) = (open_without("1.1.3", "Moon lantern"), open_tab("/?panel=1.1.3"))
  second.click("Change Moon lantern here")
  match each(0..3) {
    0 => second.type("Paper", "ripped")
    1 => second.click("Changes hands here")
    else => second.click("Is destroyed here")
  }

  second.click("Save")
  saved = second.stored(:unsent, "series")
  first.click("Save")
  expect saved is not none and first.stored(:unsent, "series") == saved
  expect first.is_visible("Another tab has changed this meanwhile. Cancel, and open it again.")
}

fn all_events(tale: Series) -> List<Text> {
  tale.story().flat_map(panel => wording.events(tale, panel).map(line => "{panel.id} {line}"))
}

test "whatever is taken out of a panel, the form names just what the saved story then lacks" {
  set_time_limit(4m)
  tale = sample.series()
  tab = open_tab("/")
  for panel in tale.story() {
    if wording.events(tale, panel).is_empty() { continue }
    tab.visit("/?panel={panel.id}")
    for cut in 0..panel.cast.size {
      tab.click("Edit panel")
      for id in panel.cast[cut..] { unlist(tab, wording.name_of(tale, id)) }
      named = dropped(tab).map(line => "{panel.id} {line}")
      tab.click("Save")
      kept = all_events(saved_series(tab))
      expect named == all_events(tale).filter(line => not kept.has(line))
      tab.click("Undo")
    }
  }
}

test "a form that takes one thing out is saved beside another tab's change to a thing that stays" {
  set_time_limit(2m)
  (first, second) = (open_without("1.2.3", "Ren"), open_tab("/?panel=1.2.3"))
  second.click("Change Gray sword here")
  second.type("Blade", "chipped")
  second.click("Save")
  first.click("Save")
  expect first.count(css("dialog")) == 0
    and read_card(first, "sword", ".fact")[0] == "Blade chipped"
  expect first.texts(css("[aria-label=Ren] .problem b")) == ["Still in the inked art."]
  go_to(first, "1.3.2")
  expect read_card(first, "ren", ".fact") == ["Left sleeve intact", "Cheek unmarked"]
}
