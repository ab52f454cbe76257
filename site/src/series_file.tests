import test_tabs { css, open_tab, role }
import ./steps {
  choose_file, download_as, open_file, pick, rename, rename_in_other_tab, start_afresh,
}

with test_tabs

test "a downloaded series opens in another browser" {
  tab = open_tab("/")
  tab.click("Mark as inked")
  rename(tab, "Volume one")
  file = steps.download(tab)
  expect tab.downloads().map(it => it.name) == ["Volume one.json"]

  other = open_tab("/", browser: "studio")
  open_file(other, file)
  expect other.texts(css("h1")) == ["Chapter 2, page 1, panel 3"]
  expect other.is_visible("Volume one")
}

test "a file that isn't a sound series changes nothing" {
  set_time_limit(2m)
  stray = `{"id":"a","kind":"room","name":"A","first_holder":"b"}`
  for text in ["", "[1]", `{"series":{"title":"","things":[` + stray + "]}}"] {
    tab = open_tab("/")
    choose_file(tab, text)
    expect tab.is_visible("“series.json” isn't a series that this page can read.")
    expect tab.is_disabled("Undo")
  }
}

test "replacing the series can be declined, or undone" {
  tab = open_tab("/")
  pick(tab, "Start a new series…")
  tab.click("Cancel")
  expect tab.is_disabled("Undo")
  start_afresh(tab)
  expect tab.texts(css("h1")) == ["A blank page"]
  tab.click("Undo")
  expect tab.texts(css("h1")) == ["Chapter 1, page 4, panel 2"]
}

test "a series can be begun from nothing" {
  tab = open_tab("/")
  start_afresh(tab)
  for screen in ["Story", "Pages", "Cast", "Contradictions"] {
    tab.click(role(:link, screen))
    expect tab.texts(css("h1")) == [screen]
  }

  tab.click("Desk")
  expect tab.is_disabled("New panel")
  tab.click("New character")
  tab.type("Name", "Aki")
  tab.click("Add a detail")
  tab.type("Detail", "Glasses")
  tab.click("Save")
  tab.click("New scene")
  tab.type("Title", "Opening")
  tab.click("Save")
  tab.click("New panel")
  tab.type(css("#cast"), "a")
  tab.click(role(:option, "Aki"))
  tab.click("Save")
  expect tab.texts(css("h1, .fact")) == ["Chapter 1, page 1, panel 1", "Glasses intact"]
}

// A change that this tab hasn't heard of stands in here for one that's made while a file opens.
// test/large_file.py tries the real thing.
test "a file only replaces another tab's work after a question that's asked since that work" {
  set_time_limit(3m)
  tab = open_tab("/?panel=1.4.2")
  file = download_as(tab, "From the file")
  tab.click("Robe clean")
  is_frozen = each(true, false)
  choose_file(tab, file)
  var theirs = ""
  for number in 1..=each(1, 2) {
    theirs = rename_in_other_tab(tab, "Volume {number}", is_heard: number > 1 and not is_frozen)
    tab.click("Replace")
    expect tab.stored(:unsent, "series") == theirs
    expect tab.has_text(css("dialog"), "It takes the place of “Volume {number}”")
  }

  if each(true, false) {
    tab.click("Cancel")
  } else {
    tab.click("Replace")
    expect tab.is_visible("From the file")
    tab.click("Undo")
  }

  expect tab.stored(:unsent, "series") == theirs and tab.count(css("dialog")) == 0
  tab.click("Mark as inked")
  expect tab.is_visible("Back to pencil")
}
