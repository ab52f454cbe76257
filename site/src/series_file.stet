// The series as a file, to keep as a backup or to pass round the studio.
import router
import widgets/dialog
import widgets/toasts
import ./address
import ./file_format
import ./rules/series { Series }
import ./rules/soundness { is_sound }
import ./sample/sample
import ./studio

var last_downloaded: Series? = none

// A press is only ignored if a file of just this series is already on its way.
pub fn download() {
  if make_download.running and @last_downloaded == studio.series { return }
  @last_downloaded = studio.series
  make_download(studio.series)
}

action make_download(series: Series) {
  queue if running

  (file, lost) = await file_format.write(series) else return toasts.show(
    "This browser couldn't find room to make the file.",
    kind: :error,
    duration: 0s,
  )

  Files.download(file)
  if lost > 0 {
    warn("The file lacks {lost.with_noun("scan", "scans")}, which this browser couldn't read.")
  }
}

pub action open(file: File) {
  queue if running

  opened = await file_format.open(file) else return refuse(file)
  if not is_sound(opened.series()) { return refuse(file) }
  title = copy opened.series().title
  if not await may_replace("Open “{title}”?") { return }

  studio.set_opening(title)
  on_exit(() => studio.set_opening(none))
  var seen = studio.see()
  (series, lost) = await file_format.restore_scans(opened, copy studio.series)
  while not studio.open(series, seen) {
    seen = studio.see()
    if not await may_replace("Another tab has changed the series. Still open “{title}”?") { return }
  }

  if lost > 0 {
    warn("{lost.with_noun("scan", "scans")} couldn't be restored from the file.")
  }

  router.push(address.home)
}

pub view Opening() {
  title = studio.opening else return

  <dialog.AlertDialog aria-label="Opening “{title}”" on.close={}>
    <div class="stack">
      <h2>"Opening “{title}”…"</h2>
      <p class="row">
        <span class="spinner"></span>"This tab takes no edits until the file is in."
      </p>
    </div>
  </dialog.AlertDialog>
}

pub action open_sample() {
  skip if running

  if await may_replace("Open the sample?") { replace_with(sample.series()) }
}

pub action start_afresh() {
  skip if running

  if await may_replace("Start a new series?") { replace_with(Series { title: "Untitled series" }) }
}

// It stays until it's dismissed, since a large file takes long enough to look away.
fn warn(text: Str) { toasts.show(text, kind: :warning, duration: 0s) }

fn refuse(file: File) {
  toasts.show("“{Files.name(file)}” isn't a series that this page can read.", kind: :error)
}

fn may_replace(question: Str) -> Bool {
  detail = "It takes the place of “{studio.series.title}” in this browser. To keep that, download it first."
  await dialog.confirm(question, detail: detail, accept: "Replace", is_destructive: true)
}

fn replace_with(take other: Series) {
  studio.change(series => series = copy other)
  router.push(address.home)
}
