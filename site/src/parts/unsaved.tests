import test_tabs { BrowserTab, css, open_tab }
import ../steps { downloaded, go_to, saved_series, series_in, star, stars_in }

with test_tabs

const download = "Download this tab's series"
const go_on = "Go on from the saved series"

fn warnings(tab: BrowserTab) -> Text { tab.texts(css(".unsaved")).join(" ") }

test "a tab warns for as long as there's no room, and then its next edit saves everything" {
  set_time_limit(2m)
  tab = open_tab("/")
  tab.set_storage_full(true)
  for (panel, name) in [("1.2.1", "Ren"), ("1.2.2", "The Heron")] {
    star(tab, panel, name)
    expect warnings(tab).contains("edits aren't saved")
    expect tab.count(css("[role=alert] button")) == 0
  }

  tab.set_storage_full(false)
  star(tab, "1.2.3", "Ren")
  expect warnings(tab) == ""
  tab.reload()
  expect stars_in(saved_series(tab)) == ["1.2.1 ren", "1.2.2 heron", "1.2.3 ren"]
}

// The first has a star that there was no room for, and the second has saved since.
fn open_overtaken() -> (BrowserTab, BrowserTab) {
  (first, second) = (open_tab("/"), open_tab("/?panel=1.2.2"))
  first.set_storage_full(true)
  star(first, "1.2.1", "Ren")
  first.set_storage_full(false)
  second.click("Back to pencil")
  (first, second)
}

test "a tab that another has overtaken says so, and can download its edits or drop them" {
  set_time_limit(2m)
  (first, second) = open_overtaken()
  saved = saved_series(second)
  star(first, "1.3.2", "Ren")
  expect warnings(first).contains("edits aren't saved, and another tab has saved")
  file = downloaded(first, () => first.click(download))
  expect stars_in(series_in(file)) == ["1.2.1 ren", "1.3.2 ren"]
  expect second.is_visible("Mark as inked") and warnings(second) == ""

  first.click(go_on)
  go_to(first, "1.2.2")
  expect first.is_visible("Mark as inked") and warnings(first) == ""
  expect saved_series(first) == saved and first.is_disabled("Undo")
  star(first, "1.3.2", "Ren")
  first.reload()
  expect stars_in(saved_series(first)) == ["1.3.2 ren"] and second.is_visible("Mark as inked")
}
