import test_tabs { css, open_tab }

with test_tabs

test "the arrow keys step through whichever order is chosen" {
  tab = open_tab("/?panel=1.4.1")
  tab.press("left")
  expect tab.texts(css("h1")) == ["Chapter 2, page 4, panel 2"]
  tab.press("o")
  tab.press("right")
  expect tab.texts(css("h1")) == ["Chapter 2, page 4, panel 3"]
  tab.press("right")
  expect tab.texts(css("h1")) == ["Chapter 2, page 4, panel 3"]
}

test "the keys leave the desk alone while a form is open" {
  tab = open_tab("/?panel=1.4.2")
  tab.click("Mark as inked")
  tab.click("Change Ren here")
  tab.press_in("Cancel", "right")
  tab.press_in("Cancel", "ctrl+z")
  tab.click("Cancel")
  expect tab.texts(css("h1, .progress")) == ["Chapter 1, page 4, panel 2", "Inked"]
  tab.press("ctrl+z")
  expect tab.is_visible("0 of 7 ticked")
}

test "search finds a panel by its caption" {
  tab = open_tab("/?screen=cast")
  tab.click("Search")
  tab.type(css("dialog input"), "snatches")
  tab.press("enter")
  expect tab.texts(css("h1")) == ["Chapter 1, page 3, panel 1"]
  expect tab.count(css("dialog")) == 0
}
