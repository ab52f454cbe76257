// The series as a file, to keep as a backup or to pass round the studio.
import browser
import json { Json }
import router
import widgets/dialog
import widgets/toasts
import ./address
import ./pictures { Packed }
import ./rules/series { Id, Series }
import ./rules/soundness { is_sound }
import ./sample/sample
import ./studio

data SeriesFile { series: Series, pictures: Map<Id, Packed> = Map() }
SeriesFile is Json { is_saved = true }

pub action download() {
  skip if running

  var contents = SeriesFile { series: studio.series }
  scans = scans_of(contents.series)
  for id in scans {
    contents.pictures[id] = await pictures.pack(id) else continue
  }

  Files.download(File([json.encode(contents)], "{contents.series.title}.json"))
  lost = scans.size - contents.pictures.size
  if lost > 0 {
    warn("The file lacks {lost.with_noun("scan", "scans")}, which this browser couldn't read.")
  }
}

pub action open(file: File) {
  queue if running

  text = await Files.read_text(file) else ""
  contents = json.try_decode<SeriesFile>(text) else return refuse(file)
  if not is_sound(contents.series) { return refuse(file) }
  if not await may_replace("Open “{contents.series.title}”?") { return }
  var lost = scans_of(contents.series)
  for id, packed in contents.pictures {
    if await pictures.unpack(id, packed) { lost.swap_remove(id) }
  }

  if not lost.is_empty() {
    warn("{lost.size.with_noun("scan", "scans")} couldn't be restored from the file.")
  }

  replace_with(contents.series)
}

pub action open_sample() {
  skip if running

  if await may_replace("Open the sample?") { replace_with(sample.series()) }
}

pub action start_afresh() {
  skip if running

  if await may_replace("Start a new series?") { replace_with(Series { title: "Untitled series" }) }
}

fn scans_of(series: Series) -> Set<Id> { Set.of(series.story().filter_map(panel => panel.picture)) }

// It stays until it's dismissed, since a large file takes long enough to look away.
fn warn(text: Str) { toasts.show(text, kind: :warning, duration: 0s) }

fn refuse(file: File) {
  toasts.show("“{Files.name(file)}” isn't a series that this page can read.", kind: :error)
}

fn may_replace(question: Str) -> Bool {
  detail = "It takes the place of “{studio.series.title}” in this browser. To keep that, download it first."
  await dialog.confirm(question, detail: detail, accept: "Replace", is_destructive: true)
}

fn replace_with(take other: Series) {
  studio.change(series => series = copy other)
  router.push(address.home)
}
