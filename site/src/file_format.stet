// A series file is the JSON of a `SeriesFile`. With its scans, that can be more than the 500 MB or
// so that a browser allows one text. So the series is on the first line, each scan has a line of
// its own, and they're written and read one at a time.
import browser { Blob }
import json { Json }
import ./pictures { Packed, Shelf }
import ./rules/series { Id, Series }

data SeriesFile { series: Series, pictures: Map<Id, Packed> = Map() }
SeriesFile is Json { is_saved = true }

const ending = "}}"
const chunk_size = 1 << 20

fn scans_of(series: Series) -> Set<Id> { Set.of(series.story().filter_map(panel => panel.picture)) }

// Also returns how many of the series' scans couldn't be put in it. It's none if the browser has no
// room for the file, which only shows when that's read.
pub fn write(series: Series) -> (File, Int)? {
  bare = json.encode(SeriesFile { series })
  head = bare.strip_suffix(ending) else panic("the pictures come last, and there are none yet")
  var parts: List<Blob> = [Blob([head])], separator = "\n", lost = 0
  for id in scans_of(series) {
    if await pictures.pack(id) is some(packed) {
      parts.push(Blob([separator, json.quote(id), ":", json.encode(packed)]))
      separator = ",\n"
    } else {
      lost += 1
    }
  }

  parts.push(Blob(["\n", ending]))
  file = File(parts, "{series.title}.json")
  _ = try await Files.read_bytes(Files.slice(file, 0, 1))
  (file, lost)
}

// A file that has been read as far as its series. `unread` has any lines after that.
pub type Opened { contents: SeriesFile, unread: File }

pub fn Opened.series(self) -> read Series { @contents.series }

// One that's laid out in any other way is read whole.
pub fn open(file: File) -> Opened? {
  var unread = file
  head = await take_line(edit unread)
  if json.try_decode<SeriesFile>(head + ending) is some(contents) {
    return Opened { contents, unread }
  }

  contents = try json.try_decode<SeriesFile>(try await Files.read_text(file))
  Opened { contents, unread: Files.slice(file, 0, 0) }
}

// Stores the file's scans beside those of the series that it's to replace. Returns its series, with
// the ids that they have here, and how many of them weren't restored.
pub fn restore_scans(opened: Opened, replaced: Series) -> (Series, Int) {
  wanted = scans_of(opened.series())
  var shelf = await pictures.shelf(scans_of(replaced)), ids = Map<Id, Id>(), unread = opened.unread
  await unpack_all(opened.contents.pictures, wanted, edit shelf, edit ids)
  while Files.size(unread) > 0 {
    line = await take_line(edit unread)
    entry = line.strip_suffix(",") else line

    // A line that's damaged leaves its scan among the lost.
    scans = json.try_decode<Map<Id, Packed>>("\{{entry}}") else continue
    await unpack_all(scans, wanted, edit shelf, edit ids)
  }

  (with_scans(opened.series(), ids), wanted.size - ids.size)
}

fn unpack_all(scans: Map<Id, Packed>, wanted: Set<Id>, edit shelf: Shelf, edit ids: Map<Id, Id>) {
  for id, packed in scans {
    if wanted.has(id) and await pictures.unpack(edit shelf, id, packed) is some(here) {
      ids[id] = here
    }
  }
}

fn with_scans(take series: Series, ids: Map<Id, Id>) -> Series {
  for edit scene in series.scenes {
    for edit panel in scene.panels {
      if panel.picture is some(id) and ids.get(id) is some(here) { panel.picture = here }
    }
  }

  series
}

// A line that can't be read comes back empty.
fn take_line(edit unread: File) -> Text {
  end = await end_of_line(unread)
  line = await Files.read_text(Files.slice(unread, 0, end)) else ""
  unread = Files.slice(unread, end, Files.size(unread))
  line.trim()
}

fn end_of_line(file: File) -> Int {
  for start in 0..Files.size(file) by chunk_size {
    chunk = await Files.read_bytes(Files.slice(file, start, start + chunk_size)) else break
    if chunk.find('\n') is some(at) { return start + at + 1 }
  }

  Files.size(file)
}
