import test_tabs { BrowserTab, css, open_tab }

with test_tabs

const half = `{"title": "Half a yea`

fn open_with_saved(text: Str) -> BrowserTab {
  tab = open_tab("/?panel=1.4.2")
  tab.store(:unsent, "series", text)
  tab.reload()
  tab
}

// Downloads the text of each warning.
fn offered(tab: BrowserTab) -> List<Text> {
  before = tab.downloads().size
  for number in 1..=tab.count(css(".unreadable")) {
    tab.click(css(".unreadable:nth-child({number}) button", text: "Download it"))
  }

  tab.downloads()[before..].map(file => file.text())
}

fn start_afresh(tab: BrowserTab) {
  for label in ["Series", "Start a new series…", "Replace"] { tab.click(label) }
}

fn discard_first(tab: BrowserTab, answer: Str = "Discard") {
  tab.click(css(".unreadable:first-child button", text: "Discard it…"))
  tab.click(answer)
}

test "a series that can't be read is offered through edits and reloads, until it's discarded" {
  set_time_limit(2m)
  tab = open_with_saved(half)
  expect tab.has_text(css(".unreadable"), "can't be read, so this is the sample.")
  tab.click("Mark as inked")
  expect tab.count(css(".unreadable")) == 1 and not tab.has_text(css(".unreadable"), "sample")
  start_afresh(tab)
  tab.reload()
  discard_first(tab, answer: "Cancel")
  expect offered(tab) == [half]

  saved = tab.stored(:unsent, "series")
  discard_first(tab)
  expect tab.count(css(".unreadable")) == 0
  tab.reload()
  expect tab.count(css(".unreadable")) == 0 and tab.is_visible("Untitled series")
  expect tab.stored(:unsent, "series") == saved
}

test "one that's discarded before any edit doesn't come back" {
  tab = open_with_saved(half)
  discard_first(tab)
  tab.click("Mark as inked")
  tab.reload()
  expect tab.count(css(".unreadable")) == 0 and tab.is_visible("Back to pencil")
}

test "one that there's no room to set aside isn't saved over, and discarding it keeps the work" {
  tab = open_with_saved(half)
  tab.set_storage_full(true)
  tab.click("Mark as inked")
  expect offered(tab) == [half] and tab.stored(:unsent, "series") == half
  tab.set_storage_full(false)
  discard_first(tab)
  tab.reload()
  expect tab.count(css(".unreadable")) == 0 and tab.is_visible("Back to pencil")
}

test "a discard takes only the text that was asked about, whatever another tab saves meanwhile" {
  (first, second) = (open_with_saved(half), open_tab("/"))
  first.click("Discard it…")
  start_afresh(second)
  second.store(:unsent, "series", "[1]")
  first.click("Discard")
  expect offered(first) == ["[1]"] and offered(second) == ["[1]"]
}
