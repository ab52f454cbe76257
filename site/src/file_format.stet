// A series file is the JSON of a `SeriesFile`. With its scans, that can be more than the 500 MB or
// so that a browser allows one text. So the series comes first, and the scans are written and read
// one at a time:
//
//     {"series":{"title":"…","things":[…],"scenes":[…]},"pictures":{
//      ^ series_start                                  ^ series_end ^ scans_start
//     "3f9a01":{"content_type":"image/png","bytes":"iVBORw0…"},
//     "c47be2":{"content_type":"image/jpeg","bytes":"/9j/4AA…"}
//     }}
//
// The parts are found by their braces, so the lines can break anywhere.
import browser { Blob }
import json { Json }
import ./file_search { into_object, past_byte, past_object, text_of }
import ./rules/series { Id, Series }
import ./scans { Packed }

// `pictures` has the scans. Files already have them under that name.
data SeriesFile { series: Series, pictures: Map<Id, Packed> = Map() }
SeriesFile is Json { is_saved = true }

const before_scans = `,"pictures":{`
const ending = "}}"

// Also returns how many of the series' scans couldn't be put in it. It's none if the browser has no
// room for the file, which only shows when that's read.
pub fn write(series: Series) -> (File, Int)? {
  bare = json.encode(SeriesFile { series })
  head = bare.strip_suffix(ending) else panic("the scans come last, and there are none yet")
  var parts: List<Blob> = [Blob([head])], separator = "\n", lost = 0
  for id in series.scans() {
    if await scans.pack(id) is some(packed) {
      parts.push(Blob([separator, json.quote(id), ":", json.encode(packed)]))
      separator = ",\n"
    } else {
      lost += 1
    }
  }

  parts.push(Blob(["\n", ending]))
  file = File(parts, "{series.title}.json")
  _ = try await Files.read_bytes(Files.slice(file, 0, 1))
  (file, lost)
}

// A file that has been read as far as its series.
pub type Opened { pub readonly series: Series, rest: Rest }

// A file that has its parts in another order has to be read whole, so its scans are `decoded`
// already. The next of those comes last.
type Rest = unread(File) | decoded(List<(Id, Packed)>)

// The series is only taken by itself if it has closed and the scans have begun, so none of it can
// be missing.
pub fn open(file: File) -> Opened? {
  series_start = await into_object(file, 0)
  series_end = await past_object(file, series_start)
  scans_start = await into_object(file, series_end)
  between = await text_of(file, series_end, scans_start)
  if between.words().list().join("") == before_scans {
    head = await text_of(file, 0, scans_start)
    if json.try_decode<SeriesFile>(head + ending) is some(contents) {
      unread = Files.slice(file, scans_start, Files.size(file))
      return Opened { series: contents.series, rest: :unread(unread) }
    }
  }

  await open_whole(file)
}

fn open_whole(file: File) -> Opened? {
  SeriesFile { series, pictures } = try json.try_decode<SeriesFile>(try await Files.read_text(file))
  var decoded = pictures.into_list()
  decoded.reverse()
  Opened { series, rest: :decoded(decoded) }
}

// Takes the next scan that isn't damaged, with its id in the file.
pub fn Opened.next_scan(edit self) -> (Id, Packed)? {
  match edit @rest {
    :decoded(decoded) => decoded.pop()
    :unread(unread) => {
      while Files.size(unread) > 0 {
        if await take_scan(edit unread) is some(scan) { return scan }
      }

      none
    }
  }
}

// Takes one `"id":{…}` off the front. It's none if that's damaged, so its scan is lost.
fn take_scan(edit unread: File) -> (Id, Packed)? {
  // Only its id can have a brace in it, and the rest is too long to walk through.
  scan_start = await into_object(unread, 0)
  var end = await past_byte(unread, scan_start, '}')
  text = await text_of(unread, 0, end)
  member = text.trim().strip_prefix(",") else text
  decoded = json.try_decode<Map<Id, Packed>>("\{{member}}")

  // If it has lost a brace or a quote, it has run on into the scan on the next line.
  if decoded is none {
    end = min(end, await past_byte(unread, scan_start - 1, '\n'))
  }

  unread = Files.slice(unread, end, Files.size(unread))
  var found = (try decoded).into_list()
  found.pop()
}
