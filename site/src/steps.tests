// Steps that the page tests share. None of them reloads the page. A test does that with `visit` or
// `reload`, which forget what's unsaved and what there is to undo.
import codec
import json
import test_tabs { BrowserTab, becomes_true, css }
import ./rules/series { Series }
import ./sample/sample

pub const script_field = "Your script"

pub fn pick(tab: BrowserTab, item: Str) {
  tab.click("Series")
  tab.click(item)
}

pub fn rename(tab: BrowserTab, title: Str) {
  pick(tab, "Rename…")
  tab.type("Title", title)
  tab.click("Save")
}

pub fn start_afresh(tab: BrowserTab) {
  pick(tab, "Start a new series…")
  tab.click("Replace")
}

// Centers a panel on the desk.
pub fn go_to(tab: BrowserTab, panel: Str) {
  tab.click("Pages")
  tab.click(css(".thumbnail", showing: panel))
}

// A part of a thing's card in the centered panel, such as ".fact" for its checklist.
pub fn read_card(tab: BrowserTab, thing: Str, part: Str) -> List<Text> {
  tab.texts(css("[data-card={thing}] {part}"))
}

pub fn press_star(tab: BrowserTab, name: Str) { tab.click("Favorite drawing of {name}") }

// The number of contradictions in the bar, which is blank if there are none.
pub fn count_flagged(tab: BrowserTab) -> Text { tab.texts(css("nav .badge")).join(" ") }

// The warnings of what this tab shows and hasn't saved.
pub fn unsaved_warnings(tab: BrowserTab) -> Text { tab.texts(css(".unsaved")).join(" ") }

pub fn shown_title(tab: BrowserTab) -> Text { tab.texts(css("header .title")).join(" ") }

// What a reload would show.
pub fn saved_series(tab: BrowserTab) -> Series {
  json.decode<Series>(tab.stored(:unsent, "series") else return sample.series())
}

// Another tab gives the saved series a new title. This one only hears of that if it isn't frozen.
// Returns the text that's then saved.
pub fn rename_in_other_tab(tab: BrowserTab, title: Str, is_heard: Bool) -> Text {
  saved = tab.stored(:unsent, "series") else panic("nothing has been saved yet")
  renamed = saved.replace(saved_series(tab).title, title)
  tab.store(:unsent, "series", renamed, is_heard: is_heard)
  renamed
}

// Each is a panel's place and a thing's id, as in "1.2.1 ren".
pub fn stars_in(series: Series) -> List<Text> {
  series.story().flat_map(panel => panel.favorites.map(id => "{panel.place.short()} {id}"))
}

// The file that these steps download.
pub fn downloaded(tab: BrowserTab, steps: fn()) -> Text {
  before = tab.downloads().size
  steps()
  expect becomes_true(10s, () => tab.downloads().size == before + 1)
  tab.downloads()[before].text()
}

pub fn series_in(file: Str) -> Series { json.parse(file).at("series").decode<Series>() }

pub fn download(tab: BrowserTab) -> Text {
  downloaded(tab, () => pick(tab, "Download this series"))
}

// The file of this tab's series, under another title.
pub fn download_as(tab: BrowserTab, title: Str) -> Text {
  download(tab).replace(shown_title(tab), title)
}

// Adds a scan to the centered panel.
pub fn choose_scan(tab: BrowserTab, content_type: Str, base64: Str) {
  tab.add_file("scan", content_type, codec.from_base64(base64) else panic("it's base64"))
  tab.type(css(".stage input[type=file]"), "scan")
}

pub fn choose_file(tab: BrowserTab, bytes: [u8]) {
  tab.add_file("series.json", "application/json", bytes)
  tab.click("Open a series file")
  tab.type(css("header input[type=file]"), "series.json")
}

pub fn open_file(tab: BrowserTab, bytes: [u8]) {
  choose_file(tab, bytes)
  expect becomes_true(10s, () => tab.is_visible("Replace"))
  tab.click("Replace")
  expect becomes_true(10s, () => tab.count(css("dialog")) == 0)
}
