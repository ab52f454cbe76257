// The stars on a thing's best drawings. A panel that shows one is written here as "1.2.1★".
import test_tabs { BrowserTab, css, open_tab }
import ../../forms/panel_steps { list, unlist }
import ../../steps { count_flagged, download, go_to, open_file, press_star, script_field }

with test_tabs

const ren_star = "Favorite drawing of Ren"

fn open_starring(name: Str, panels: [Str]) -> BrowserTab {
  tab = open_tab("/")
  for panel in panels {
    tab.visit("/?panel={panel}")
    press_star(tab, name)
  }

  tab
}

fn thumbnails(tab: BrowserTab, within: Str) -> List<Text> {
  starred = tab.texts(css("{within} .star ~ .place"))
  expect tab.texts(css("{within} [aria-label*='a favorite'] .place")) == starred
  tab.texts(css("{within} .place")).map(it => if starred.has(it) { "{it}★" } else { "{it}" })
}

fn offered(tab: BrowserTab, thing: Str) -> Text {
  thumbnails(tab, "[data-card={thing}] .references").join(" ")
}

fn offered_after_reload(tab: BrowserTab, panel: Str, thing: Str) -> Text {
  tab.visit("/?panel={panel}")
  offered(tab, thing)
}

fn stars_on_sheet(tab: BrowserTab, thing: Str) -> List<Text> {
  tab.visit("/?screen=cast&thing={thing}")
  thumbnails(tab, ".era").filter(it => it.ends_with("★"))
}

test "a favorite comes first however far away it is, until one Undo" {
  set_time_limit(2m)
  tab = open_tab("/")
  expect offered_after_reload(tab, "1.4.2", "ren") == "2.4.1 2.2.2 1.1.2 1.1.3"
  tab.visit("/?panel=1.2.1")
  press_star(tab, "Ren")
  expect tab.attribute(ren_star, "aria-pressed") == "true"
  expect tab.count(css("[data-card] [aria-pressed=true]")) == 1
  go_to(tab, "1.4.2")
  tab.click("Show all 5")
  expect offered(tab, "ren") == "1.2.1★ 2.4.1 2.2.2 1.1.2 1.1.3"
  tab.click("Show fewer")
  expect offered(tab, "ren") == "1.2.1★ 2.4.1 2.2.2 1.1.2" and count_flagged(tab) == "3"
  tab.click("Undo")
  expect offered(tab, "ren") == "2.4.1 2.2.2 1.1.2 1.1.3" and tab.is_disabled("Undo")
}

test "favorites go nearest first, aren't offered for themselves, and are starred on the sheet" {
  set_time_limit(2m)
  tab = open_starring("Ren", ["1.2.1", "1.1.2"])
  tab.visit("/?panel=1.4.2")
  tab.click("Show all 5")
  expect offered(tab, "ren") == "1.1.2★ 1.2.1★ 2.4.1 2.2.2 1.1.3"
  expect offered_after_reload(tab, "1.1.2", "ren") == "1.2.1★ 1.1.3 2.2.2 2.4.1"
  expect stars_on_sheet(tab, "ren") == ["1.1.2★", "1.2.1★"]
  expect stars_on_sheet(tab, "bridge").is_empty()
}

test "a star is for one thing alone, and a second press clears it" {
  set_time_limit(2m)
  tab = open_starring("The Heron", ["2.3.1", "1.2.2"])
  expect offered_after_reload(tab, "1.3.1", "heron") == "1.2.2★ 2.3.1★ 1.2.3 2.2.1"
  expect offered(tab, "bridge") == "1.2.3 1.2.2 1.2.1"
  tab.visit("/?panel=1.2.2")
  press_star(tab, "The Heron")
  expect offered_after_reload(tab, "1.3.1", "heron") == "2.3.1★ 1.2.3 1.2.2 2.2.1"
}

test "the earlier of two favorites wins a tie, after a reload and in another browser too" {
  set_time_limit(2m)
  (tab, other) = (open_starring("Ren", ["2.1.1", "1.3.2"]), open_tab("/", browser: "studio"))
  open_file(other, download(tab))
  tab.reload()
  for either in [tab, other] {
    expect offered_after_reload(either, "1.3.3", "ren") == "1.3.2★ 2.1.1★ 1.3.1 1.2.3"
    expect offered_after_reload(either, "1.2.3", "ren") == "1.3.2★ 2.1.1★ 1.3.1 1.3.3"
  }
}

test "a panel in pencil has no stars, and inking it again doesn't bring them back" {
  set_time_limit(2m)
  tab = open_starring("Ren", ["1.2.1"])
  tab.click("Back to pencil")
  expect tab.count(css("[aria-label^='Favorite drawing']")) == 0
  tab.click("Mark as inked")
  expect tab.attribute(ren_star, "aria-pressed") == "false"
  tab.visit("/?panel=1.4.2")
  tab.click("Show all 5")
  expect offered(tab, "ren") == "2.4.1 2.2.2 1.1.2 1.1.3 1.2.1"
}

test "a star is no change to a script, and stays with a panel that one renumbers" {
  set_time_limit(2m)
  tab = open_starring("Ren", ["1.2.1"])
  for label in ["Script", "Fill with a chapter", "Chapter 1"] { tab.click(label) }
  expect tab.is_visible("Nothing would change.")
  text = tab.value(script_field).replace("\n1.2.1 ", "\n1.1.4 ")
  tab.type(script_field, "")
  tab.paste(script_field, text)
  for label in ["Preview", "Take it in"] { tab.click(label) }
  expect offered_after_reload(tab, "1.4.2", "ren") == "1.1.4★ 2.4.1 2.2.2 1.1.2"
}

test "a form that moves and renumbers a panel keeps a star that another tab has just set" {
  set_time_limit(2m)
  (first, second) = (open_tab("/?panel=1.2.1"), open_tab("/?panel=1.2.1"))
  first.click("Edit panel")
  first.type("Page", "9")
  first.type("Scene", "fire")
  press_star(second, "Ren")
  first.click("Save")
  expect offered_after_reload(second, "1.4.2", "ren") == "1.9.1★ 2.4.1 2.2.2 1.1.2"
}

test "a favorite whose art is wrong is on the sheet, but isn't offered until it's redrawn" {
  set_time_limit(2m)
  tab = open_starring("Ren", ["1.4.3"])
  expect offered_after_reload(tab, "1.4.2", "ren") == "2.4.1 2.2.2 1.1.2 1.1.3"
  expect stars_on_sheet(tab, "ren") == ["1.4.3★"]
  tab.visit("/?screen=contradictions")
  tab.click("Mark as redrawn")
  expect offered_after_reload(tab, "1.4.2", "ren") == "1.4.3★ 2.4.1 2.2.2 1.1.2"
}

test "a thing that's off the list shows no star, and has it again once it's put back" {
  set_time_limit(2m)
  tab = open_starring("Ren", ["1.2.1"])
  watcher = open_tab("/?panel=1.4.2")
  tab.click("Edit panel")
  unlist(tab, "Ren")
  tab.click("Save")
  expect not tab.is_visible(ren_star) and offered(watcher, "ren") == "2.4.1 2.2.2 1.1.2 1.1.3"
  tab.click("Edit panel")
  list(tab, "Ren")
  tab.click("Save")
  expect offered(watcher, "ren") == "1.2.1★ 2.4.1 2.2.2 1.1.2"
}

test "a star in a tab that has fallen behind does what it showed, unless the art has gone" {
  set_time_limit(2m)
  (tab, other) = (open_tab("/?panel=1.2.1"), open_tab("/?panel=1.2.1", browser: "studio"))
  other.click(each(ren_star, "Back to pencil"))
  saved = other.stored(:unsent, "series") else panic("it has been changed")
  tab.store(:unsent, "series", saved, is_heard: false)
  press_star(tab, "Ren")
  expect tab.stored(:unsent, "series") == saved
}

test "a series from before there were stars opens with none" {
  set_time_limit(2m)
  tab = open_tab("/?panel=1.2.1")
  panel = `{"id":"1.2.1","place":{"chapter":1,"page":2,"number":1},"cast":["ren"],"inked":{"ren":{"states":[]}}}`
  things = `"things":[{"id":"ren","kind":"character","name":"Ren"}]`
  scenes = `"scenes":[{"id":"s","title":"","panels":[` + panel + "]}]"
  tab.store(:unsent, "series", `{"title":"Older",` + "{things},{scenes}}")
  expect tab.is_visible("Older") and tab.attribute(ren_star, "aria-pressed") == "false"
}
