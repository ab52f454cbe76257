import test_tabs { css, open_tab }
import ./steps { choose_file, download_as, rename_in_other_tab }

with test_tabs

test "a file that isn't a sound series changes nothing" {
  set_time_limit(2m)
  stray = `{"id":"a","kind":"room","name":"A","first_holder":"b"}`
  for text in ["", "[1]", `{"series":{"title":"","things":[` + stray + "]}}"] {
    tab = open_tab("/")
    choose_file(tab, text)
    expect tab.is_visible("“series.json” isn't a series that this page can read.")
    expect tab.is_disabled("Undo")
  }
}

// A change that this tab hasn't heard of stands in here for one that's made while a file opens.
// test/large_file.py tries the real thing.
test "a file only replaces another tab's work after a question that's asked since that work" {
  set_time_limit(3m)
  tab = open_tab("/?panel=1.4.2")
  file = download_as(tab, "From the file")
  tab.click("Robe clean")
  is_frozen = each(true, false)
  choose_file(tab, file)
  var theirs = ""
  for number in 1..=each(1, 2) {
    theirs = rename_in_other_tab(tab, "Volume {number}", is_heard: number > 1 and not is_frozen)
    tab.click("Replace")
    expect tab.stored(:unsent, "series") == theirs
    expect tab.has_text(css("dialog"), "It takes the place of “Volume {number}”")
  }

  if each(true, false) {
    tab.click("Cancel")
  } else {
    tab.click("Replace")
    expect tab.is_visible("From the file")
    tab.click("Undo")
  }

  expect tab.stored(:unsent, "series") == theirs and tab.count(css("dialog")) == 0
  tab.click("Mark as inked")
  expect tab.is_visible("Back to pencil")
}
