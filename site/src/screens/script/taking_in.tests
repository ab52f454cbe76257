import test_tabs { BrowserTab, css, open_tab }
import ../../rules/script/cases
import ../../steps { count_flagged, go_to, read_card, script_field }
import ./script { open_previewing }

with test_tabs

const retaken = "The series had changed, so nothing was taken in. This is a fresh preview."

fn open_having_taken_in(text: Str) -> BrowserTab {
  tab = open_previewing(text)
  tab.click("Take it in")
  expect tab.value(script_field) == "" and tab.is_disabled("Take it in")
  tab
}

test "a new scene goes last, and its panel gets its checklist and references" {
  set_time_limit(2m)
  tab = open_having_taken_in(cases.road_north)
  tab.reload()
  expect tab.value(script_field) == ""
  tab.click("Story")
  expect tab.texts(css(".scene:last-child :is(.rubric, h2, .events small)"))
    == ["Two days later", "The road north", "Ren: Cheek scarred", "Moon lantern: To Ren"]
  go_to(tab, "3.1.1")
  expect read_card(tab, "ren", ".fact") == ["Left sleeve patched", "Cheek scarred"]
  expect read_card(tab, "mio", ".references .place") == ["2.1.2", "2.1.1", "1.1.2"]
  tab.click("Change Moon lantern here")
  expect (tab.value("From"), tab.value("To"), count_flagged(tab)) == ("mio", "ren", "3")
}

test "a scene that's put before another is a flashback" {
  set_time_limit(2m)
  tab = open_having_taken_in(cases.left_behind)
  go_to(tab, "3.1.2")
  expect read_card(tab, "sword", ".not-yet")
    == ["Not held by Mio yet. The reader saw that in 3.1.1, but it happens later."]
  expect count_flagged(tab) == "3"
}

test "one Undo takes away the panel, the scene and the state" {
  set_time_limit(2m)
  tab = open_having_taken_in(cases.the_roof)
  expect count_flagged(tab) == "7"
  go_to(tab, "2.4.2")
  expect read_card(tab, "ren", ".fact")[1] == "Cheek unmarked"
  go_to(tab, "1.4.2")
  expect read_card(tab, "ren", "li:nth-child(2) :is(.fact, .since)")
    == ["Cheek grazed", "since 3.1.1"]
  tab.click("Undo")
  saved = tab.stored(:unsent, "series") else ""
  expect saved.contains("Two strays")
    and ["Ren slips", "The roof", "grazed"].all(it => not saved.contains(it))
  expect count_flagged(tab) == "3" and tab.is_disabled("Undo")
}

test "a revision leaves the art as it was, which is then flagged" {
  set_time_limit(2m)
  tab = open_having_taken_in(cases.the_river)
  expect count_flagged(tab) == "5"
  go_to(tab, "1.3.2")
  expect read_card(tab, "bridge", ".problem b") == ["Inked differently from the story."]
  expect tab.texts(css("[aria-label=Ren] .problem b")) == ["Still in the inked art."]
  tab.click("Pages")
  expect tab.count(css(".thumbnail")) == 24
}

test "a preview that another tab has overtaken is shown afresh, even after a double click" {
  set_time_limit(2m)
  (tab, other) = (open_previewing(cases.the_river), open_tab("/?panel=1.3.2"))
  other.click("Back to pencil")
  saved = other.stored(:unsent, "series")
  expect tab.is_visible("The series has changed since this preview.")
  tab.double_click("Take it in")
  expect tab.is_visible(retaken) and tab.stored(:unsent, "series") == saved
  expect tab.texts(css(".outcome h2")) == ["Dropped from the story · 1", "Panels · 1"]
  tab.click("Take it in")
  expect other.is_visible("The river runs on.") and count_flagged(other) == "3"
}

test "a tab that slept through another's work keeps that, and shows its preview afresh" {
  set_time_limit(2m)
  tab = open_tab("/?panel=1.4.2")
  for label in ["Left sleeve intact", "Script"] { tab.click(label) }
  tab.type(script_field, cases.road_north)
  tab.click("Preview")
  renamed = (tab.stored(:unsent, "series") else "").replace(`"Mio"`, `"MIO"`)
  tab.store(:unsent, "series", renamed, is_heard: false)
  tab.click("Take it in")
  expect tab.is_visible(retaken) and tab.stored(:unsent, "series") == renamed
  expect tab.is_visible("With: Ren, MIO, Moon lantern")

  // Nor does it empty a box that has since been given other text.
  tab.store(:unsent, "script", `{"text":"Scene: Next","is_typed":true}`, is_heard: false)
  tab.click("Take it in")
  expect (tab.stored(:unsent, "series") else "").contains("scarred")
  expect tab.value(script_field) == "Scene: Next"
}

test "text that has changed since its preview can't be taken in" {
  tab = open_previewing(cases.road_north)
  tab.type(script_field, cases.the_roof)
  expect tab.is_disabled("Take it in")
    and tab.is_visible("The text has changed since this preview.")
}

test "the text is kept if there's no room to save the series" {
  set_time_limit(2m)
  tab = open_previewing(cases.the_roof)
  tab.set_storage_full(true)
  tab.click("Take it in")
  expect count_flagged(tab) == "7" and tab.value(script_field) == cases.the_roof
  tab.set_storage_full(false)
  tab.reload()
  expect count_flagged(tab) == "3"
  tab.click("Take it in")
  expect count_flagged(tab) == "7" and tab.value(script_field) == ""
}

test "a script goes in after an edit that there was no room to save" {
  set_time_limit(2m)
  tab = open_tab("/?panel=1.4.2")
  tab.click("Left sleeve intact")
  tab.set_storage_full(true)
  tab.click("Robe clean")
  tab.set_storage_full(false)
  tab.click("Script")
  tab.type(script_field, cases.the_roof)
  for label in ["Preview", "Take it in"] { tab.click(label) }
  tab.reload()
  expect count_flagged(tab) == "7"
}

test "one script after another makes up ids of its own" {
  set_time_limit(2m)
  tab = open_having_taken_in(cases.the_roof)
  tab.type(script_field, cases.road_north.replace("3.1.1", "3.1.2"))
  for label in ["Preview", "Take it in", "Pages"] { tab.click(label) }
  expect tab.texts(css("[aria-label='Chapter 3'] .place")) == ["3.1.1", "3.1.2"]
}

test "a script that one tab takes in leaves the other's box and preview too" {
  set_time_limit(2m)
  (tab, other) = (open_previewing(cases.the_roof), open_tab("/?screen=script"))
  expect other.count(css(".outcome section")) == 4
  tab.click("Take it in")
  expect other.value(script_field) == "" and other.count(css(".outcome section")) == 0
}

test "the text stays for as long as what it did is unsaved, though it has nothing more to do" {
  set_time_limit(2m)
  tab = open_previewing(cases.the_river)
  tab.set_storage_full(true)
  for label in ["Take it in", "Preview"] { tab.click(label) }
  expect tab.is_visible("Nothing would change.")
  tab.click("Take it in")
  expect tab.value(script_field) == cases.the_river
}

test "a new state is sketched as a tear, whether a form or a script adds it, and is added once" {
  set_time_limit(2m)
  tab = open_tab("/?panel=2.1.3")
  tab.click("Change Ren here")
  tab.type("Cheek", "Something new…")
  tab.type("New state", "Muddy")
  expect tab.value("Sketched as") == "tear"
  for label in ["Save", "Script"] { tab.click(label) }
  tab.type(script_field, """
    Scene: Dawn
    Before: Needle and thread
    3.1.1
    With: Ren
    - Ren: Cheek = MUDDY
    - Ren: Left sleeve = soaked
    """)
  tab.click("Preview")
  expect tab.texts(css(".outcome .states p")) == ["Ren: Left sleeve “soaked”"]
  tab.click("Take it in")
  go_to(tab, "3.1.1")
  expect read_card(tab, "ren", ".fact") == ["Left sleeve soaked", "Cheek Muddy"]
  expect tab.count(css(".problem")) == 0 and tab.count(css(".portrait [data-mark=tear]")) == 2
}
