// Steps that the tests of saving and of files share.
import json
import test_tabs { BrowserTab, becomes_true, css }
import ./rules/series { Series }
import ./sample/sample

pub fn pick(tab: BrowserTab, item: Str) {
  tab.click("Series")
  tab.click(item)
}

// A visit would load the page again, and so forget what's unsaved and what there is to undo.
pub fn go_to(tab: BrowserTab, panel: Str) {
  tab.click("Pages")
  tab.click(css(".thumbnail", showing: panel))
}

pub fn star(tab: BrowserTab, panel: Str, name: Str) {
  go_to(tab, panel)
  tab.click("Favorite drawing of {name}")
}

// What a reload would show.
pub fn saved_series(tab: BrowserTab) -> Series {
  json.decode<Series>(tab.stored(:unsent, "series") else return sample.series())
}

// Each is a panel's place and a thing's id, as in "1.2.1 ren".
pub fn stars_in(series: Series) -> List<Text> {
  series.story().flat_map(panel => panel.favorites.map(id => "{panel.place.short()} {id}"))
}

// The file that these steps download.
pub fn downloaded(tab: BrowserTab, steps: fn()) -> Text {
  before = tab.downloads().size
  steps()
  expect becomes_true(10s, () => tab.downloads().size == before + 1)
  tab.downloads()[before].text()
}

pub fn series_in(file: Str) -> Series { json.parse(file).at("series").decode<Series>() }

pub fn download(tab: BrowserTab) -> Text {
  downloaded(tab, () => pick(tab, "Download this series"))
}

pub fn choose_file(tab: BrowserTab, bytes: [u8]) {
  tab.add_file("series.json", "application/json", bytes)
  tab.click("Open a series file")
  tab.type(css("header input[type=file]"), "series.json")
}

pub fn open_file(tab: BrowserTab, bytes: [u8]) {
  choose_file(tab, bytes)
  expect becomes_true(10s, () => tab.is_visible("Replace"))
  tab.click("Replace")
  expect becomes_true(10s, () => tab.count(css("dialog")) == 0)
}
