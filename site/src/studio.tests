import test_tabs { BrowserTab, css, open_tab }
import ./steps { count_flagged, press_star, read_card, rename_in_other_tab, saved_series, stars_in }

with test_tabs

fn progress(tab: BrowserTab) -> Text { tab.texts(css(".progress")).join("") }

test "ticks are counted, and outlast a reload" {
  tab = open_tab("/")
  expect progress(tab) == "0 of 7 ticked"
  tab.click("Left sleeve intact")
  tab.click("Held by Master Iwao")
  tab.click("Robe clean")
  tab.click("Robe clean")
  tab.reload()
  expect progress(tab) == "2 of 7 ticked"
  expect tab.is_checked("Left sleeve intact") and not tab.is_checked("Robe clean")
}

test "an inked panel stays centered, and becomes a reference" {
  tab = open_tab("/")
  tab.click("Mark as inked")
  expect tab.texts(css("h1")) == ["Chapter 1, page 4, panel 2"]
  expect progress(tab) == "Inked"
  tab.visit("/?panel=1.4.1")
  expect read_card(tab, "lantern", ".references .place") == ["1.4.2"]
}

test "inking a panel again clears its contradiction, and Undo and Redo retrace that" {
  tab = open_tab("/?panel=1.4.3")
  expect tab.is_disabled("Undo")
  tab.click("Back to pencil")
  tab.click("Mark as inked")
  expect count_flagged(tab) == "2"
  tab.click("Undo")
  tab.click("Undo")
  expect count_flagged(tab) == "3" and tab.is_disabled("Undo")
  tab.click("Redo")
  expect progress(tab) == "0 of 7 ticked"
}

test "two tabs keep each other's work, and neither can undo the other's" {
  (first, second) = (open_tab("/"), open_tab("/"))
  first.click("Left sleeve intact")
  second.click("Robe clean")
  expect progress(first) == "2 of 7 ticked" and progress(second) == "2 of 7 ticked"
  expect first.is_disabled("Undo")
  second.click("Undo")
  expect first.is_checked("Left sleeve intact") and not first.is_checked("Robe clean")
}

test "a saved series that doesn't hang together isn't opened, and the page says so" {
  tab = open_tab("/")
  expect tab.count(css(".unreadable")) == 0
  scene = `{"id":"s","title":"","panels":[{"id":"p","cast":["ghost"],"place":{"chapter":1,"page":1,"number":1}}]}`
  tab.store(:unsent, "series", `{"title":"Broken","scenes":[` + scene + "]}")
  expect tab.count(css(".unreadable")) == 1
}

test "a double click on the ink button is one step" {
  tab = open_tab("/?panel=1.4.3")
  tab.double_click("Back to pencil")
  expect progress(tab) == "0 of 7 ticked"
}

test "an edit that names what another tab has deleted is refused, and changes nothing" {
  (first, second) = (open_tab("/?panel=1.4.2"), open_tab("/?screen=cast&thing=ren"))
  first.click("Add a panel to this scene")
  second.click("Edit")
  second.click("Delete character")
  saved = second.stored(:unsent, "series")
  first.click("Save")
  expect first.is_visible("That couldn't be saved, since something that it needs has been deleted.")
  expect saved is not none and first.stored(:unsent, "series") == saved
}

test "saving a form with nothing changed is no step to undo" {
  tab = open_tab("/?panel=1.4.2")
  tab.click("Edit panel")
  tab.click("Save")
  expect tab.count(css("dialog")) == 0 and tab.is_disabled("Undo")
}

test "Undo in a tab that slept through another's work doesn't erase it" {
  tab = open_tab("/?panel=1.4.2")
  tab.click("Left sleeve intact")
  renamed = rename_in_other_tab(tab, "Volume one", is_heard: false)
  tab.click("Undo")
  expect tab.stored(:unsent, "series") == renamed
  expect tab.is_visible("Volume one") and tab.is_disabled("Undo")
}

// A tab falls behind if it's frozen while another saves, or if its own last save failed.
test "no two presses in a tab that has fallen behind erase another's work" {
  set_time_limit(3m)
  (tab, is_frozen) = (open_tab("/?panel=1.3.3"), each(true, false))
  for label in ["Back to pencil", "Left sleeve torn", "Undo"] { tab.click(label) }
  if not is_frozen {
    tab.set_storage_full(true)
    for label in ["Redo", "Undo"] { tab.click(label) }
    tab.set_storage_full(false)
  }

  _ = rename_in_other_tab(tab, "Volume one", is_heard: not is_frozen)
  for _ in 0..2 {
    match each(0..3) {
      0 => tab.press("ctrl+z")
      1 => tab.press("ctrl+shift+z")
      else => tab.click(css("aside > header button"))
    }

    expect (tab.stored(:unsent, "series") else "").contains("Volume one")
  }
}

test "Undo goes back 100 steps, and no further" {
  set_time_limit(4m)
  tab = open_tab("/?panel=1.2.1")
  for _ in 0..101 { press_star(tab, "Ren") }
  for _ in 0..100 { tab.click("Undo") }
  expect tab.is_disabled("Undo") and stars_in(saved_series(tab)) == ["1.2.1 ren"]
}
