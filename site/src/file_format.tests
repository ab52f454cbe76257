import json
import test_tabs { BrowserTab, css, open_tab }
import ./sample/sample
import ./steps { choose_file, count_flagged, download, open_file, saved_series, series_in }

with test_tabs

fn is_refused(tab: BrowserTab) -> Bool {
  tab.is_visible("“series.json” isn't a series that this page can read.")
    and tab.count(css("dialog")) == 0
    and tab.is_disabled("Undo")
    and tab.stored(:unsent, "series") is none
}

test "a file that's cut just before its cast or its scenes is refused" {
  tab = open_tab("/")
  choose_file(tab, download(tab).cut_text(each(`,"things"`, `,"scenes"`)).0)
  expect is_refused(tab)
}

test "a file with a line break just before its cast or its scenes opens whole" {
  set_time_limit(2m)
  tab = open_tab("/")
  file = download(tab)
    .replace(`,"things"`, each("", "\n") + `,"things"`)
    .replace(`,"scenes"`, each("", "\n") + `,"scenes"`)
  open_file(tab, file)
  opened = saved_series(tab)
  expect (opened.things.size, opened.story().size) == (9, 24) and opened == sample.series()
  expect count_flagged(tab) == "3" and tab.is_enabled("Undo")
}

// A small file, with a · wherever JSON allows a line break. Its texts look like parts of a file.
const series_part = [
  `{·"series"·:·{·"title"·:·"月 }}\\"·,·"things"·:·[·{"id":"pictures","kind":"character","name":"\"{"}·]·,`,
  `·"scenes"·:·[·{"id":"s","title":"\"pictures\":{"·,·"panels":[·`,
  `{"id":"p","place":{"chapter":1,"page":1,"number":1}·,"cast":["pictures"],"picture":"a"·,`,
  `"inked":{·"pictures":{·"states":[]}}}·,·`,
  `{"id":"q","place":{"chapter":1,"page":1,"number":2},"picture":"b}"}·]·}·]·}`,
].join("")

const parts: List<Text> = [
  series_part + `·,·"pictures"·:·{`,
  `·"a"·:·{·"content_type":"image/gif"·,·"bytes"·:·"b25l"·}`,
  `·,·"b}"·:·{·"content_type":"image/gif","bytes":"dHdv"·}`,
  `·}·}·`,
]

const gap_count = parts.join("").split_text("·").list().size - 1

type Gap = Int where 0 <= it < gap_count

// The parts with a line break in each of these gaps, and nothing in the others.
fn laid_out(breaks: [Gap], line_break: Str) -> List<Text> {
  var gap = 0, texts = List<Text>()
  for part in parts {
    var text = ""
    for letter in part.chars {
      if letter != '·' {
        text.push_char(letter)
        continue
      }

      if breaks.any(it => it == gap) { text.add(line_break) }
      gap += 1
    }

    texts.push(text)
  }

  texts
}

// Opens the first `size` bytes of a file. It has to give the whole series and each scan that comes
// before the cut, with a warning for the rest, or else be refused.
fn check_opening(texts: [Text], size: Size) {
  (tab, file) = (open_tab("/?screen=contradictions"), texts.join(""))
  if size < texts[0].size {
    choose_file(tab, file.bytes[..size])
    expect is_refused(tab)
    return
  }

  open_file(tab, file.bytes[..size])
  expect saved_series(tab) == series_in(file)
  var lost = 0
  for at, (id, scan) in [("a", "one"), ("b}", "two")] {
    is_whole = size >= texts[..at + 2].sum(text => text.size)
    expect tab.stored_file("pictures/{id}")?.text() == if is_whole { Text(scan) } else { none }
    lost += Int(not is_whole)
  }

  warning = "{lost.with_noun("scan", "scans")} couldn't be restored from the file."
  expect tab.has_text(css("body"), if lost > 0 { warning } else { "restored" }) == (lost > 0)
}

test "a whole file opens whole, wherever its line breaks are" (breaks: List<Gap>, is_crlf: Bool) {
  set_time_limit(6m)
  texts = laid_out(breaks, if is_crlf { "\r\n  " } else { "\n" })
  check_opening(texts, texts.join("").size)
}

test "wherever a file is cut, it opens with all of its cast and panels or changes nothing" {
  set_time_limit(6m)
  texts = laid_out(List.filled_by(gap_count, at => at), "\n")
  file = texts.join("")
  ends = List.filled_by(file.size, at => at).filter(at => file[at] == '\n' or at % 16 == 0)
  size = ends[each(0..ends.size)]
  check_opening(texts, size)
}

test "a cut file opens with all of its series or changes nothing, wherever its line breaks are" (
  breaks: List<Gap>,
  cut: u16,
) {
  set_time_limit(6m)
  texts = laid_out(breaks, "\n")
  check_opening(texts, Int(cut) * 37 % texts.join("").size)
}

test "any one wrong letter in a scan's line loses no other scan" {
  set_time_limit(6m)
  (tab, texts) = (open_tab("/?screen=contradictions"), laid_out([], ""))
  var line = copy texts[1].bytes
  marks = List.filled_by(line.size, at => at).filter(at => `"{}:2`.has(line[at]))
  line[marks[each(0..marks.size)]] = each('x', '"', '\\', '{', '\n')
  open_file(tab, concat([texts[0], "\n", line, ",\n", texts[2][1..], "\n}}"]))
  expect tab.stored_file("pictures/b}")?.text() == "two"
}

test "a file whose scans come before its series opens whole" {
  (tab, file) = (open_tab("/?screen=contradictions"), laid_out([], "").join(""))
  open_file(tab, json.sort_keys(file) else panic("it's JSON"))
  expect saved_series(tab) == series_in(file) and tab.stored_file("pictures/a")?.text() == "one"
}
