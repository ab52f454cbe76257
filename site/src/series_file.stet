// The series as a file, to keep as a backup or to pass round the studio.
import browser
import json { Json }
import router
import widgets/dialog
import widgets/toasts
import ./address
import ./pictures { Packed }
import ./rules/series { Id, Series }
import ./rules/soundness { is_sound }
import ./sample/sample
import ./studio

data SeriesFile { series: Series, pictures: Map<Id, Packed> = Map() }
SeriesFile is Json { is_saved = true }

pub action download() {
  skip if running

  var contents = SeriesFile { series: studio.series }
  for id in contents.series.story().filter_map(panel => panel.picture) {
    contents.pictures[id] = await pictures.pack(id) else continue
  }

  Files.download(File([json.encode(contents)], "{contents.series.title}.json"))
}

pub action open(file: File) {
  queue if running

  text = await Files.read_text(file) else ""
  contents = json.try_decode<SeriesFile>(text) else return refuse(file)
  if not is_sound(contents.series) { return refuse(file) }
  if not await may_replace("Open “{contents.series.title}”?") { return }
  var lost = 0
  for id, packed in contents.pictures {
    if not await pictures.unpack(id, packed) { lost += 1 }
  }

  if lost > 0 {
    toasts.show("{lost.with_noun("scan", "scans")} couldn't be stored.", kind: :warning)
  }

  replace_with(contents.series)
}

pub action open_sample() {
  skip if running

  if await may_replace("Open the sample?") { replace_with(sample.series()) }
}

pub action start_afresh() {
  skip if running

  if await may_replace("Start a new series?") { replace_with(Series { title: "Untitled series" }) }
}

fn refuse(file: File) {
  toasts.show("“{Files.name(file)}” isn't a series that this page can read.", kind: :error)
}

fn may_replace(question: Str) -> Bool {
  detail = "It takes the place of “{studio.series.title}” in this browser. To keep that, download it first."
  await dialog.confirm(question, detail: detail, accept: "Replace", is_destructive: true)
}

fn replace_with(take other: Series) {
  studio.change(series => series = copy other)
  router.push(address.home)
}
