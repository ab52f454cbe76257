import codec
import test_tabs { BrowserTab, becomes_true, css, open_tab }

with test_tabs

fn choose_scan(tab: BrowserTab, content_type: Str) {
  dot = "R0lGODlhAQABAIAAAAAAAP///yH5BAEAAAAALAAAAAABAAEAAAIBRAA7"
  tab.add_file("scan", content_type, codec.from_base64(dot) else panic("it's base64"))
  tab.type(css(".stage input[type=file]"), "scan")
}

fn shows_scan(tab: BrowserTab) -> Bool {
  becomes_true(10s, () => tab.count(css("figure .frame img")) == 1)
}

test "a scan takes the sketch's place, outlasts a reload, and comes back at Undo" {
  tab = open_tab("/?panel=1.4.1")
  choose_scan(tab, "image/gif")
  expect shows_scan(tab)
  tab.reload()
  expect shows_scan(tab)
  tab.click("Zoom")
  expect becomes_true(10s, () => tab.count(css("dialog img")) == 1)
  tab.click("Close")
  tab.click("Remove")
  expect tab.count(css("figure .frame img")) == 0
  tab.click("Undo")
  expect shows_scan(tab)
  tab.click("Next panel")
  expect tab.count(css("figure .frame img")) == 0
  expect becomes_true(10s, () => tab.count(css("[data-card=lantern] .references img")) == 1)
}

test "a file that isn't a picture is refused" {
  tab = open_tab("/")
  choose_scan(tab, "text/html")
  expect tab.is_visible("Choose a PNG, JPEG, WebP, GIF or AVIF picture.")
    and tab.is_disabled("Undo")
}

test "scans travel in the series file" {
  tab = open_tab("/?panel=1.4.2")
  choose_scan(tab, "image/gif")
  expect shows_scan(tab)
  tab.click("Series")
  tab.click("Download this series")
  expect becomes_true(10s, () => tab.downloads().size == 1)

  other = open_tab("/", browser: "studio")
  other.add_file("series.json", "application/json", tab.downloads()[0].body)
  other.click("Open a series file")
  other.type(css("header input[type=file]"), "series.json")
  expect becomes_true(2s, () => other.is_visible("Replace"))
  other.click("Replace")
  expect shows_scan(other)
}

test "a download that lacks a scan says so" {
  tab = open_tab("/?panel=1.4.2")
  tab.click("Robe clean")
  saved = tab.stored(:unsent, "series") else ""
  tab.store(:unsent, "series", saved.replace(`"id":"1.4.2",`, `"id":"1.4.2","picture":"lost",`))
  tab.click("Series")
  tab.click("Download this series")
  expect becomes_true(10s, () => tab.downloads().size == 1)
  expect tab.is_visible("The file lacks 1 scan, which this browser couldn't read.")
}
