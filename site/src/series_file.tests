import test_tabs { BrowserTab, css, open_tab, role }

with test_tabs

fn pick(tab: BrowserTab, item: Str) {
  tab.click("Series")
  tab.click(item)
}

fn open_bytes(tab: BrowserTab, bytes: [u8]) {
  tab.add_file("series.json", "application/json", bytes)
  tab.click("Open a series file")
  tab.type(css("header input[type=file]"), "series.json")
}

test "a downloaded series opens in another browser" {
  tab = open_tab("/")
  tab.click("Mark as inked")
  pick(tab, "Rename…")
  tab.type("Title", "Volume one")
  tab.click("Save")
  pick(tab, "Download this series")
  expect tab.downloads().map(file => file.name) == ["Volume one.json"]

  other = open_tab("/", browser: "studio")
  open_bytes(other, tab.downloads()[0].body)
  other.click("Replace")
  expect other.texts(css("h1")) == ["Chapter 2, page 1, panel 3"]
  expect other.is_visible("Volume one")
}

test "a file that isn't a sound series changes nothing" {
  set_time_limit(2m)
  stray = `{"id":"a","kind":"room","name":"A","first_holder":"b"}`
  for text in ["", "[1]", `{"series":{"title":"","things":[` + stray + "]}}"] {
    tab = open_tab("/")
    open_bytes(tab, text)
    expect tab.is_visible("“series.json” isn't a series that this page can read.")
    expect tab.is_disabled("Undo")
  }
}

test "replacing the series can be declined, or undone" {
  tab = open_tab("/")
  pick(tab, "Start a new series…")
  tab.click("Cancel")
  expect tab.is_disabled("Undo")
  pick(tab, "Start a new series…")
  tab.click("Replace")
  expect tab.texts(css("h1")) == ["A blank page"]
  tab.click("Undo")
  expect tab.texts(css("h1")) == ["Chapter 1, page 4, panel 2"]
}

test "a series can be begun from nothing" {
  tab = open_tab("/")
  pick(tab, "Start a new series…")
  tab.click("Replace")
  for screen in ["Story", "Pages", "Cast", "Contradictions"] {
    tab.click(role(:link, screen))
    expect tab.texts(css("h1")) == [screen]
  }

  tab.click("Desk")
  expect tab.is_disabled("New panel")
  tab.click("New character")
  tab.type("Name", "Aki")
  tab.click("Add a detail")
  tab.type("Detail", "Glasses")
  tab.click("Save")
  tab.click("New scene")
  tab.type("Title", "Opening")
  tab.click("Save")
  tab.click("New panel")
  tab.type(css("#cast"), "a")
  tab.click(role(:option, "Aki"))
  tab.click("Save")
  expect tab.texts(css("h1, .fact")) == ["Chapter 1, page 1, panel 1", "Glasses intact"]
}
