import json
import test_tabs { BrowserTab, css, open_tab }
import ../../rules/panel_edits
import ../../rules/scene_edits
import ../../rules/series { Series }
import ../../sample/sample
import ../../steps { count_flagged, go_to, read_card, saved_series, script_field }

with test_tabs

fn fill(tab: BrowserTab, chapter: Int) {
  for label in ["Fill with a chapter", "Chapter {chapter}"] { tab.click(label) }
}

fn open_with(saved: Series) -> BrowserTab {
  tab = open_tab("/?screen=script")
  tab.store(:unsent, "series", json.encode(saved))
  tab
}

test "a chapter's own script changes nothing, and is no step to undo" {
  set_time_limit(2m)
  tab = open_tab("/?screen=script")
  fill(tab, 2)
  expect tab.value(script_field).contains("Paper = patched\n- Moon lantern: from Ren to Mio\n")
  expect tab.is_visible("Nothing would change.")
  tab.click("Take it in")
  expect tab.value(script_field) == "" and tab.is_disabled("Undo")
}

test "a chapter's own script with awkward words changes nothing, once it's been through the box" {
  set_time_limit(2m)
  var awkward = sample.series()
  (awkward.things[1].name, awkward.things[3].name) = (`Mio, "the fox": a = b`, "nobody")
  scene_edits.put_scene(edit awkward, "fire", "Two strays", " That\r\nnight ")
  panel_edits.move_panel(edit awkward, "1.2.1", "ambush", none)
  awkward.scenes[0].panels[0].caption = "a\u{0}b\u{2028}c\rScene: d\u{a0}"
  tab = open_with(awkward)
  for chapter in [1, 2] {
    fill(tab, chapter)
    expect tab.is_visible("Nothing would change.")
    tab.paste(script_field, "\n")
    tab.click("Preview")
    expect tab.is_visible("Nothing would change.")
    tab.click("Take it in")
    expect tab.stored(:unsent, "series") == json.encode(awkward)
  }
}

test "a panel goes into the middle of a page by editing text" {
  set_time_limit(2m)
  tab = open_tab("/?screen=script")
  fill(tab, 1)
  text = tab.value(script_field)
    .replace("1.2.3 One", "1.2.4 One")
    .replace("1.2.2 Someone", "1.2.2 A plank creaks.\nWith: Willow Bridge\n1.2.3 Someone")
  tab.type(script_field, "")
  tab.paste(script_field, text)
  tab.click("Preview")
  expect tab.texts(css(".outcome b"))
    == ["1.2.2", "1.2.3, which was 1.2.2", "1.2.4, which was 1.2.3"]
  for label in ["Take it in", "Story"] { tab.click(label) }
  expect tab.texts(css("[data-scene=ambush] .place"))
    == ["1.2.1", "1.2.2", "1.2.3", "1.2.4", "1.3.1", "1.3.2", "1.3.3"]
  expect saved_series(tab).scenes[4].panels
      .filter(it => not it.is_inked())
      .map(it => it.place.short())
    == ["1.2.2"]
  go_to(tab, "1.2.2")
  expect read_card(tab, "bridge", ".references .place") == ["1.2.1", "1.2.3", "1.2.4", "1.3.1"]
  go_to(tab, "1.3.3")
  expect read_card(tab, "ren", "li:first-child :is(.fact, .since)")
    == ["Left sleeve torn", "since 1.2.4"]
  expect count_flagged(tab) == "3"
}

test "filling the box only asks before replacing typed text, which it still knows after a reload" {
  set_time_limit(2m)
  tab = open_tab("/?screen=script")
  for chapter in [1, 2] { fill(tab, chapter) }
  expect tab.value(script_field).starts_with("Scene: Needle and thread")
  tab.type(script_field, "Scene: Mine")
  tab.reload()
  fill(tab, 1)
  tab.click("Cancel")
  expect tab.value(script_field) == "Scene: Mine"
  fill(tab, 1)
  tab.click("Replace")
  expect tab.value(script_field).starts_with("Scene: Setting out")
}

test "filling the box asks first in a tab that slept through another's typing" {
  set_time_limit(2m)
  tab = open_tab("/?screen=script")
  tab.store(:unsent, "script", `{"text":"Scene: Mine","is_typed":true}`, is_heard: false)
  fill(tab, 1)
  tab.click("Cancel")
  expect tab.value(script_field) == "Scene: Mine"
}

test "the box can be typed in and filled while there's no room to save it" {
  set_time_limit(2m)
  tab = open_tab("/?screen=script")
  tab.type(script_field, "Scene: Saved")
  tab.set_storage_full(true)
  tab.type(script_field, "Scene: Not saved")
  expect tab.value(script_field) == "Scene: Not saved"
  fill(tab, 1)
  tab.click("Replace")
  expect tab.is_visible("Nothing would change.")
}

test "a series with no panels has no chapter to offer, and takes a script" {
  set_time_limit(2m)
  tab = open_with(Series { title: "Blank" })
  expect not tab.is_visible("Fill with a chapter") and tab.is_visible("How to write a script")
  tab.type(script_field, "Scene: Dawn\n1.1.1")
  for label in ["Preview", "Take it in"] { tab.click(label) }
  expect tab.is_visible("Fill with a chapter")
}
