// What Undo and Redo of a script do to the box.
import test_tabs { BrowserTab, css, open_tab }
import ../../steps { go_to, saved_series }
import ./script { field, open_previewing }

with test_tabs

const road = "Scene: The road north\n3.1.1 Ren walks.\nWith: Ren"

fn state(tab: BrowserTab) -> (Int, Text) {
  tab.click("Script")
  (saved_series(tab).story().size, tab.value(field))
}

fn open_having_taken_in() -> BrowserTab {
  tab = open_previewing(road)
  tab.click("Take it in")
  expect state(tab) == (25, "")
  tab
}

test "Undo puts a script back in the box as typed text, from any screen, and Redo takes it out" {
  set_time_limit(2m)
  tab = open_having_taken_in()
  for label in ["Desk", "Undo"] { tab.click(label) }
  expect state(tab) == (24, road)
  tab.click("Redo")
  expect state(tab) == (25, "")

  tab.click("Undo")
  go_to(tab, "1.4.2")
  tab.click("Left sleeve intact")
  tab.reload()
  expect state(tab) == (24, road)
  for label in ["Fill with a chapter", "Chapter 1"] { tab.click(label) }
  expect tab.is_visible("Replace your text with chapter 1?")
}

test "neither touches text that has been typed since" {
  set_time_limit(2m)
  tab = open_having_taken_in()
  tab.type(field, "Scene: Later")
  tab.click("Undo")
  expect state(tab) == (24, "Scene: Later")
  tab.click("Redo")
  expect state(tab) == (25, "Scene: Later")
}
