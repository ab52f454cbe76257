// What opening a file does to the scans of the series that it replaces, and to its own.
import json
import test_tabs { BrowserTab, css, open_tab }
import ./rules/series { Panel, Place, Scene }
import ./scans { Packed }
import ./steps { choose_scan, download, go_to, open_file, saved_series, series_in }

with test_tabs

const good =
  "iVBORw0KGgoAAAANSUhEUgAAAAEAAAABCAYAAAAfFcSJAAAADUlEQVR42mP8z8BQDwAEhQGAhKmMIQAAAABJRU5ErkJggg=="

const damaged = "{good[..30]}Z{good[31..]}"

// The sample with a scan in 1.4.2, and its download.
fn with_backup() -> (BrowserTab, Text) {
  tab = open_tab("/?panel=1.4.2")
  choose_scan(tab, "image/png", good)
  (tab, download(tab))
}

fn scan_in(file: Str) -> Text {
  id = series_in(file).panel("1.4.2")?.picture else ""
  json.parse(file).at("pictures").at(id).at("bytes").text()
}

test "a file's damaged scan doesn't take the good one's place, so Undo gives that back" {
  set_time_limit(2m)
  (tab, backup) = with_backup()
  tab.click("Mark as inked")
  open_file(tab, backup.replace(good, damaged))
  expect scan_in(download(tab)) == damaged
  tab.click("Undo")
  tab.visit("/?panel=1.4.2")
  expect tab.is_visible("Back to pencil") and tab.count(css("figure .frame img")) == 1
  expect scan_in(download(tab)) == good
}

test "a good file that's opened after a damaged one has the good scan" {
  set_time_limit(2m)
  (backup, other) = (with_backup().1, open_tab("/", browser: "studio"))
  open_file(other, backup.replace(good, damaged))
  open_file(other, backup)
  expect scan_in(download(other)) == good
}

test "a scan that the browser has takes no more room, even if it has been round the studio" {
  set_time_limit(2m)
  ((tab, backup), other) = (with_backup(), open_tab("/", browser: "studio"))
  open_file(other, backup.replace(good, damaged))
  open_file(other, backup)
  before = saved_series(tab)
  for file in [backup, backup, download(other)] {
    tab.set_storage_full(true)
    open_file(tab, file)
    expect not tab.has_text(css("body"), "couldn't be restored")
    expect series_in(download(tab)) == before
  }
}

test "Undo after opening a file that's just like the series gives back the series, with its scan" {
  set_time_limit(2m)
  (tab, backup) = with_backup()
  open_file(tab, backup)
  tab.click("Undo")
  expect download(tab) == backup
}

test "a scan that the series lacked shows once a file brings it, and goes again at Undo" {
  set_time_limit(2m)
  (backup, other) = (with_backup().1, open_tab("/", browser: "studio"))
  open_file(other, backup[..backup.size - 20])
  expect other.is_visible("Zoom") and other.count(css("figure .frame img")) == 0
  open_file(other, backup)
  expect other.count(css("figure .frame img")) == 1
  other.click("Undo")
  expect other.is_visible("Zoom") and other.count(css("figure .frame img")) == 0
}

// There are few of each, so that files often give one id to different scans, or one scan two ids.
// The first two drawings are the same size.
type Name = a | b | c
type Drawing = ink | pen | brush

// With no drawing, the file names a scan and lacks it.
data Sheet { name: Name, drawing: Drawing? }
type Sheets = List<Sheet> where it.size <= 3
data Round { sheets: Sheets, is_undone: Bool }
type Rounds = List<Round> where it.size <= 4

// The file, and what it has for each panel.
fn file_of(sheets: [Sheet]) -> (Text, List<Text?>) {
  var panels = List<Panel>(), scans = Map<Text, Packed>()
  for page, sheet in sheets {
    place = Place { chapter: 1, page, number: 1 }
    panels.push(Panel { id: "{page}", place, picture: Text(sheet.name.name) })
    if sheet.drawing is some(drawing) {
      scans[sheet.name.name] = Packed { content_type: "image/png", bytes: drawing.name.bytes }
    }
  }

  series = Series { title: "Drawn", scenes: [Scene { id: "s", title: "S", panels }] }
  file = json.fill(`{"series":?,"pictures":?}`, series, scans)
  (file, sheets.map(it => scans.get(it.name.name).map(scan => scan.bytes.utf8_lossy())))
}

// Each panel's scan, as its id and what's stored under that.
fn stored_scans(tab: BrowserTab) -> List<(Text, Text?)> {
  ids = saved_series(tab).story().filter_map(panel => panel.picture)
  ids.map(id => (id, tab.stored_file("pictures/{id}")?.text()))
}

test "whatever files are opened, each has its own scans, and Undo gives back the ones before" (
  rounds: Rounds,
) {
  set_time_limit(6m)
  tab = open_tab("/?screen=contradictions")
  var kept = Map<Text, Text>()
  for round in rounds {
    (before, scans_before) = (saved_series(tab), stored_scans(tab))
    (file, expected) = file_of(round.sheets)
    open_file(tab, file)
    scans = stored_scans(tab)
    expect scans.size == expected.size
    for at, (id, stored) in scans {
      drawing = expected[at] else continue
      expect stored == drawing

      // One that the browser had already takes no more room.
      expect kept.has(id) == kept.values().has(drawing)
    }

    for (id, stored) in scans {
      if stored is some(drawing) { _ = kept.get_or_insert(id, drawing) }
    }

    expect kept.all((id, drawing) => tab.stored_file("pictures/{id}")?.text() == drawing)
    if round.is_undone {
      tab.click("Undo")
      expect saved_series(tab) == before and stored_scans(tab) == scans_before
    }
  }
}

test "a file's scan that isn't an image is left out with a warning, and its panel keeps a sketch" {
  set_time_limit(2m)
  (backup, other) = (with_backup().1, open_tab("/", browser: "studio"))
  open_file(other, backup.replace("image/png", "text/html"))
  expect saved_series(other).story().size == 24
  expect other.is_visible("1 scan couldn't be restored from the file.")
  go_to(other, "1.4.2")
  expect other.count(css("figure .frame img")) == 0
    and other.count(css("figure .frame svg.art")) == 1
  other.click("Zoom")
  expect other.is_visible("This browser doesn't have the scan.")
}
