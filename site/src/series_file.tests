import test_tabs { css, open_tab, role }
import ./steps { open_file, pick, rename, start_afresh }

with test_tabs

test "a downloaded series opens in another browser" {
  tab = open_tab("/")
  tab.click("Mark as inked")
  rename(tab, "Volume one")
  file = steps.download(tab)
  expect tab.downloads().map(it => it.name) == ["Volume one.json"]

  other = open_tab("/", browser: "studio")
  open_file(other, file)
  expect other.texts(css("h1")) == ["Chapter 2, page 1, panel 3"]
  expect other.is_visible("Volume one")
}

test "replacing the series can be declined, or undone" {
  tab = open_tab("/")
  pick(tab, "Start a new series…")
  tab.click("Cancel")
  expect tab.is_disabled("Undo")
  start_afresh(tab)
  expect tab.texts(css("h1")) == ["A blank page"]
  tab.click("Undo")
  expect tab.texts(css("h1")) == ["Chapter 1, page 4, panel 2"]
}

test "a series can be begun from nothing" {
  tab = open_tab("/")
  start_afresh(tab)
  for screen in ["Story", "Pages", "Cast", "Contradictions"] {
    tab.click(role(:link, screen))
    expect tab.texts(css("h1")) == [screen]
  }

  tab.click("Desk")
  expect tab.is_disabled("New panel")
  tab.click("New character")
  tab.type("Name", "Aki")
  tab.click("Add a detail")
  tab.type("Detail", "Glasses")
  tab.click("Save")
  tab.click("New scene")
  tab.type("Title", "Opening")
  tab.click("Save")
  tab.click("New panel")
  tab.type(css("#cast"), "a")
  tab.click(role(:option, "Aki"))
  tab.click("Save")
  expect tab.texts(css("h1, .fact")) == ["Chapter 1, page 1, panel 1", "Glasses intact"]
}
