// The series as a file, to keep as a backup or to pass round the studio, and the other ways to
// replace it. opening.stet opens such a file.
import router
import widgets/toasts
import ./address
import ./file_format
import ./opening { may_replace, warn }
import ./rules/series { Series }
import ./sample/sample
import ./studio

var last_downloaded: Series? = none

// A press is only ignored if a file of just this series is already on its way.
pub fn download() {
  if make_download.running and @last_downloaded == studio.series { return }
  @last_downloaded = studio.series
  make_download(studio.series)
}

action make_download(series: Series) {
  queue if running

  (file, lost) = await file_format.write(series) else return toasts.show(
    "This browser couldn't find room to make the file.",
    kind: :error,
    duration: 0s,
  )

  Files.download(file)
  if lost > 0 {
    warn("The file lacks {lost.with_noun("scan", "scans")}, which this browser couldn't read.")
  }
}

pub action open_sample() {
  skip if running

  if await may_replace("Open the sample?") { replace_with(sample.series()) }
}

pub action start_afresh() {
  skip if running

  if await may_replace("Start a new series?") { replace_with(Series { title: "Untitled series" }) }
}

fn replace_with(take other: Series) {
  studio.change(series => series = copy other)
  router.push(address.home)
}
