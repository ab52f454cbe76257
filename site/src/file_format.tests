import test_tabs { BrowserTab, css, open_tab }
import ./sample/sample
import ./steps { choose_file, download, open_file, saved_series }

with test_tabs

fn is_refused(tab: BrowserTab) -> Bool {
  tab.is_visible("“series.json” isn't a series that this page can read.")
    and tab.count(css("dialog")) == 0
    and tab.is_disabled("Undo")
    and tab.stored(:unsent, "series") is none
}

test "a file that's cut just before its cast or its scenes is refused" {
  tab = open_tab("/")
  choose_file(tab, download(tab).cut_text(each(`,"things"`, `,"scenes"`)).0)
  expect is_refused(tab)
}

test "one that only has a line break there opens whole" {
  set_time_limit(2m)
  tab = open_tab("/")
  file = download(tab)
    .replace(`,"things"`, each("", "\n") + `,"things"`)
    .replace(`,"scenes"`, each("", "\n") + `,"scenes"`)
  open_file(tab, file)
  opened = saved_series(tab)
  expect (opened.things.size, opened.story().size) == (9, 24) and opened == sample.series()
  expect tab.texts(css("nav .badge")) == ["3"] and tab.is_enabled("Undo")
}
