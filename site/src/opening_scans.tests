// What opening a file does to the scans of the series that it replaces, and to its own.
import codec
import json
import test_tabs { BrowserTab, css, open_tab }
import ./steps { download, open_file, saved_series, series_in }

with test_tabs

const good =
  "iVBORw0KGgoAAAANSUhEUgAAAAEAAAABCAYAAAAfFcSJAAAADUlEQVR42mP8z8BQDwAEhQGAhKmMIQAAAABJRU5ErkJggg=="

const damaged = "{good[..30]}Z{good[31..]}"

// The sample with a scan in 1.4.2, and its download.
fn with_backup() -> (BrowserTab, Text) {
  tab = open_tab("/?panel=1.4.2")
  tab.add_file("scan", "image/png", codec.from_base64(good) else panic("it's base64"))
  tab.type(css(".stage input[type=file]"), "scan")
  (tab, download(tab))
}

fn scan_in(file: Str) -> Text {
  id = series_in(file).story().first_where(it => it.id == "1.4.2")?.picture else ""
  json.parse(file).at("pictures").at(id).at("bytes").text()
}

test "a file's damaged scan doesn't take the good one's place, so Undo gives that back" {
  set_time_limit(2m)
  (tab, backup) = with_backup()
  tab.click("Mark as inked")
  open_file(tab, backup.replace(good, damaged))
  expect scan_in(download(tab)) == damaged
  tab.click("Undo")
  tab.visit("/?panel=1.4.2")
  expect tab.is_visible("Back to pencil") and tab.count(css("figure .frame img")) == 1
  expect scan_in(download(tab)) == good
}

test "a good file that's opened after a damaged one has the good scan" {
  set_time_limit(2m)
  (backup, other) = (with_backup().1, open_tab("/", browser: "studio"))
  open_file(other, backup.replace(good, damaged))
  open_file(other, backup)
  expect scan_in(download(other)) == good
}

test "a scan that the browser has takes no more room, even if it has been round the studio" {
  set_time_limit(2m)
  ((tab, backup), other) = (with_backup(), open_tab("/", browser: "studio"))
  open_file(other, backup.replace(good, damaged))
  open_file(other, backup)
  before = saved_series(tab)
  for file in [backup, backup, download(other)] {
    tab.set_storage_full(true)
    open_file(tab, file)
    expect not tab.has_text(css("body"), "couldn't be restored")
    expect series_in(download(tab)) == before
  }
}

test "Undo after opening a file that's just like the series gives back the series, with its scan" {
  set_time_limit(2m)
  (tab, backup) = with_backup()
  open_file(tab, backup)
  tab.click("Undo")
  expect download(tab) == backup
}
