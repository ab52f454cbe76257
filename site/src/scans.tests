import test_tabs { BrowserTab, becomes_true, css, open_tab }
import ./steps { choose_scan, download, open_file, saved_series }

with test_tabs

const dot = "R0lGODlhAQABAIAAAAAAAP///yH5BAEAAAAALAAAAAABAAEAAAIBRAA7"

fn shows_scan(tab: BrowserTab) -> Bool {
  becomes_true(10s, () => tab.count(css("figure .frame img")) == 1)
}

test "a scan takes the sketch's place, outlasts a reload, and comes back at Undo" {
  tab = open_tab("/?panel=1.4.1")
  choose_scan(tab, "image/gif", dot)
  expect shows_scan(tab)
  tab.reload()
  expect shows_scan(tab)
  tab.click("Zoom")
  expect becomes_true(10s, () => tab.count(css("dialog img")) == 1)
  tab.click("Close")
  tab.click("Remove")
  expect tab.count(css("figure .frame img")) == 0
  tab.click("Undo")
  expect shows_scan(tab)
  tab.click("Next panel")
  expect tab.count(css("figure .frame img")) == 0
  expect becomes_true(10s, () => tab.count(css("[data-card=lantern] .references img")) == 1)
}

test "a file that isn't an image is refused as a scan" {
  tab = open_tab("/")
  choose_scan(tab, "text/html", dot)
  expect tab.is_visible("Choose a PNG, JPEG, WebP, GIF or AVIF picture.")
    and tab.is_disabled("Undo")
}

test "scans travel in the series file" {
  tab = open_tab("/?panel=1.4.2")
  choose_scan(tab, "image/gif", dot)
  expect shows_scan(tab)
  other = open_tab("/", browser: "studio")
  open_file(other, download(tab))
  expect shows_scan(other)
}

test "a download that lacks a scan says so" {
  tab = open_tab("/?panel=1.4.2")
  tab.click("Robe clean")
  saved = tab.stored(:unsent, "series") else ""
  tab.store(:unsent, "series", saved.replace(`"id":"1.4.2",`, `"id":"1.4.2","picture":"lost",`))
  _ = download(tab)
  expect tab.is_visible("The file lacks 1 scan, which this browser couldn't read.")
}

fn open_elsewhere(bytes: [u8]) -> BrowserTab {
  other = open_tab("/?screen=cast", browser: "studio")
  open_file(other, bytes)
  expect becomes_true(10s, () => other.is_visible("Drawing checklist"))
  other
}

fn scan_of(tab: BrowserTab, panel: Str) -> Text {
  key_of(saved_series(tab).panel(panel)?.picture else "")
}

test "each scan either reaches the other browser, or is counted in a warning at both ends" {
  set_time_limit(4m)
  (tab, panels) = (with_two_scans(), ["1.4.1", "1.4.2"])
  var lost = List<Text>()
  for panel in panels {
    if each(false, true) { lost.push(scan_of(tab, panel)) }
  }

  for key in lost { tab.store_file(key, none) }
  other = open_elsewhere(download(tab))
  for panel in panels {
    key = scan_of(other, panel)
    expect other.stored_file(key)?.body == tab.stored_file(key)?.body
    expect (other.stored_file(key) is none) == lost.has(key)
  }

  scans = lost.size.with_noun("scan", "scans")
  expect tab.has_text(css("body"), "The file lacks {scans},") == not lost.is_empty()
  expect other.has_text(css("body"), "{scans} couldn't be restored") == not lost.is_empty()
}

fn with_two_scans() -> BrowserTab {
  tab = open_tab("/")
  for panel in ["1.4.1", "1.4.2"] {
    tab.visit("/?panel={panel}")
    choose_scan(tab, "image/gif", dot)
    expect shows_scan(tab)
  }

  tab
}

test "a file can be read a line at a time, and one that's cut short keeps the scans before the cut" {
  set_time_limit(4m)
  tab = with_two_scans()
  lines = download(tab).lines().map(line => Text(line))
  expect lines.map(line => line.contains(`"bytes"`)) == [false, true, true, false]

  kept = each(0..2)
  other = open_elsewhere(concat([lines[..kept + 1].join("\n"), "\n", lines[kept + 1][..40]]))
  expect ["1.4.1", "1.4.2"].count(it => other.stored_file(scan_of(other, it)) is not none) == kept
  expect other.has_text(css("body"), "{(2 - kept).with_noun("scan", "scans")} couldn't be restored")
}

test "a file opens with its scan however its JSON is laid out, as in an earlier page's" {
  set_time_limit(4m)
  gap = each("", "\n", "\r\n  ")
  panel = `{"id":"p","place":{"chapter":1,"page":1,"number":1},"picture":"dot"}`
  parts = [
    `{"series":`,
    `{"title":"Old","scenes":[{"id":"s","title":"S","panels":[` + panel + "]}]},",
    `"pictures":{`,
    `"dot":{"content_type":"image/gif","bytes":"R0lGODlh"}`,
    "}}",
  ]
  other = open_elsewhere(parts.join(gap))
  expect other.stored_file(key_of("dot"))?.text() == "GIF89a"
}
