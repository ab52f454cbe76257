// A series file is the JSON of a `SeriesFile`. With its scans, that can be more than the 500 MB or
// so that a browser allows one text. So the series comes first, and the scans are written and read
// one at a time. Each is written on a line of its own, but they're found by their braces.
import browser { Blob }
import json { Json }
import ./braces { Walk }
import ./rules/series { Id, Series }
import ./scans { Packed, Shelf }

data SeriesFile { series: Series, pictures: Map<Id, Packed> = Map() }
SeriesFile is Json { is_saved = true }

const ending = "}}"
const first_chunk_size = 1 << 16
const chunk_size = 1 << 20

fn scans_of(series: Series) -> Set<Id> { Set.of(series.story().filter_map(panel => panel.picture)) }

// Also returns how many of the series' scans couldn't be put in it. It's none if the browser has no
// room for the file, which only shows when that's read.
pub fn write(series: Series) -> (File, Int)? {
  bare = json.encode(SeriesFile { series })
  head = bare.strip_suffix(ending) else panic("the scans come last, and there are none yet")
  var parts: List<Blob> = [Blob([head])], separator = "\n", lost = 0
  for id in scans_of(series) {
    if await scans.pack(id) is some(packed) {
      parts.push(Blob([separator, json.quote(id), ":", json.encode(packed)]))
      separator = ",\n"
    } else {
      lost += 1
    }
  }

  parts.push(Blob(["\n", ending]))
  file = File(parts, "{series.title}.json")
  _ = try await Files.read_bytes(Files.slice(file, 0, 1))
  (file, lost)
}

// A file that has been read as far as its series. `unread` has any scans after that.
pub type Opened { contents: SeriesFile, unread: File }

pub fn Opened.series(self) -> read Series { @contents.series }

// The series is only taken by itself if it has closed and the scans have begun, so none of it can
// be missing. Any other file has to be read whole.
pub fn open(file: File) -> Opened? {
  inside = await past_brace(file, 0, 1)
  series_end = await past_brace(file, inside, 0)
  scans_start = await past_brace(file, series_end, 1)
  between = await text_of(file, series_end, scans_start)
  if between.words().list().join("") == `,"pictures":{` {
    head = await text_of(file, 0, scans_start)
    if json.try_decode<SeriesFile>(head + ending) is some(contents) {
      return Opened { contents, unread: Files.slice(file, scans_start, Files.size(file)) }
    }
  }

  contents = try json.try_decode<SeriesFile>(try await Files.read_text(file))
  Opened { contents, unread: Files.slice(file, 0, 0) }
}

// Stores the file's scans beside those of the series that it's to replace. Returns its series, with
// the ids that they have here, and how many of them weren't restored.
pub fn restore_scans(opened: Opened, replaced: Series) -> (Series, Int) {
  wanted = scans_of(opened.series())
  var shelf = await scans.shelf(scans_of(replaced)), ids = Map<Id, Id>(), unread = opened.unread
  await unpack_all(opened.contents.pictures, wanted, edit shelf, edit ids)
  while Files.size(unread) > 0 {
    scan = await take_scan(edit unread)
    await unpack_all(scan, wanted, edit shelf, edit ids)
  }

  (with_scans(opened.series(), ids), wanted.size - ids.size)
}

fn unpack_all(found: Map<Id, Packed>, wanted: Set<Id>, edit shelf: Shelf, edit ids: Map<Id, Id>) {
  for id, packed in found {
    if wanted.has(id) and await scans.unpack(edit shelf, id, packed) is some(here) {
      ids[id] = here
    }
  }
}

fn with_scans(take series: Series, ids: Map<Id, Id>) -> Series {
  for edit scene in series.scenes {
    for edit panel in scene.panels {
      if panel.picture is some(id) and ids.get(id) is some(here) { panel.picture = here }
    }
  }

  series
}

// Takes the next member of `pictures`. One that's damaged comes back empty, so its scan is lost.
fn take_scan(edit unread: File) -> Map<Id, Packed> {
  // Only its id can have a brace in it, and the rest is too long to walk through.
  opening = await past_brace(unread, 0, 1)
  var end = await past_byte(unread, opening, '}')
  text = await text_of(unread, 0, end)
  member = text.trim().strip_prefix(",") else text
  scan = json.try_decode<Map<Id, Packed>>("\{{member}}")

  // If it has lost a brace or a quote, it has run on into the scan on the next line.
  if scan is none { end = min(end, await past_byte(unread, opening - 1, '\n')) }
  unread = Files.slice(unread, end, Files.size(unread))
  scan else Map()
}

// A part that can't be read comes back empty.
fn text_of(file: File, start: Int, end: Int) -> Text {
  await Files.read_text(Files.slice(file, start, end)) else ""
}

// The position after the first brace that leaves `depth` of them open, counting from `start`.
fn past_brace(file: File, start: Int, depth: Int) -> Int {
  var walk = Walk()
  await search(file, start, chunk => walk.past(chunk, depth))
}

fn past_byte(file: File, start: Int, byte: u8) -> Int {
  await search(file, start, chunk => chunk.find(byte).map(at => at + 1))
}

// The first position that `find` gives in a chunk from `start` on, or else the file's end.
fn search(file: File, start: Int, find: fn([u8]) -> Size?) -> Int {
  var from = start, size = first_chunk_size
  while from < Files.size(file) {
    chunk = await Files.read_bytes(Files.slice(file, from, from + size)) else break
    if find(chunk) is some(at) { return from + at }
    (from, size) = (from + size, chunk_size)
  }

  Files.size(file)
}
