import test_tabs { BrowserTab, css, open_tab }

with test_tabs

fn marks(tab: BrowserTab, place: Str, mark: Str) -> Int {
  tab.count(css("a[aria-label^='Panel {place}'] [data-mark={mark}]"))
}

test "the pages are in reading order, whatever the story does" {
  tab = open_tab("/?screen=pages")
  expect tab.texts(css("[aria-label='Chapter 2'] .place")) == [
    "2.1.1", "2.1.2", "2.1.3", "2.2.1", "2.2.2", "2.2.3", "2.3.1", "2.3.2", "2.3.3", "2.4.1",
    "2.4.2", "2.4.3",
  ]
  expect tab.has_text(css("hgroup"), "17 of 24 panels inked.")
  expect tab.count(css(".pencil")) == 7
}

test "flashbacks and contradictions are picked out" {
  tab = open_tab("/?screen=pages")
  expect tab.texts(css("a:has(.flashback) .place"))
    == ["1.4.1", "1.4.2", "1.4.3", "2.2.1", "2.2.2", "2.2.3", "2.4.1", "2.4.2"]
  expect tab.texts(css("a:has(.flag) .place")) == ["1.4.3", "2.3.3", "2.4.3"]
  expect tab.is_visible("Panel 1.4.2") and tab.is_visible("Panel 1.4.3, which has a contradiction")
}

test "a sketch shows the story's damage, and an inked panel shows what was drawn" {
  tab = open_tab("/?screen=pages")
  expect marks(tab, "1.3.3", "tear") == 1
  expect marks(tab, "1.4.2", "tear") == 0
  expect marks(tab, "1.4.3", "tear") == 1
  expect marks(tab, "2.1.3", "bandage") == 1
}

test "a flashback in pencil is sketched without later damage, to its people or its room" {
  tab = open_tab("/?screen=pages")
  expect tab.count(css("a[aria-label^='Panel 1.4.2'] .mark")) == 0
  expect marks(tab, "2.2.3", "scorch") == 1 and marks(tab, "2.2.3", "patch") == 0
}

test "each page has its own panels" {
  tab = open_tab("/?screen=pages")
  expect tab.texts(css("[aria-label='Chapter 1'] .sheet > small"))
    == ["Page 1", "Page 2", "Page 3", "Page 4"]
  expect tab.texts(css("[aria-label='Chapter 1'] .sheet:nth-child(3) .place"))
    == ["1.3.1", "1.3.2", "1.3.3"]
}
