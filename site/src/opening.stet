// Opens a series file in the place of the series. Its scans can take a while to store, so this tab
// takes no other change meanwhile, and looks out for another tab's.
import router
import widgets/dialog
import widgets/toasts
import ./address
import ./file_format
import ./opening_scans
import ./rules/series { Series }
import ./rules/soundness { is_sound }
import ./studio
import ./undoing

// The title of the file that's opening.
var title: Text? = none

pub live is_under_way = @title is not none

// What someone has agreed to replace. The two differ in a tab that's behind or has unsaved edits.
data Seen { shown: Series, saved: Text? }

fn see() -> Seen { Seen { shown: studio.series, saved: studio.saved_text() } }

pub action open(file: File) {
  queue if running

  opened = await file_format.open(file) else return refuse(file)
  if not is_sound(opened.series) { return refuse(file) }
  name = copy opened.series.title
  if not await may_replace("Open “{name}”?") { return }

  @title = name
  on_exit(() => @title = none)
  var seen = see()
  (series, lost) = await opening_scans.restore(opened, copy studio.series)
  while not replace_seen(seen, series) {
    seen = see()
    if not await may_replace("Another tab has changed the series. Still open “{name}”?") { return }
  }

  // It's a step even if the two are alike, or Undo would take back the edit before it.
  undoing.record(seen.shown)
  if lost > 0 {
    warn("{lost.with_noun("scan", "scans")} couldn't be restored from the file.")
  }

  router.push(address.home)
}

// A tab with unsaved edits goes on showing them when another saves, so only the text tells of that.
fn replace_seen(seen: Seen, next: Series) -> Bool {
  if studio.saved_text() == seen.saved { return studio.replace_if_unchanged(seen.shown, next) }
  studio.catch_up()
  false
}

pub fn may_replace(question: Str) -> Bool {
  detail = "It takes the place of “{studio.series.title}” in this browser. To keep that, download it first."
  await dialog.confirm(question, detail: detail, accept: "Replace", is_destructive: true)
}

// It stays until it's dismissed, since a large file takes long enough to look away.
pub fn warn(text: Str) { toasts.show(text, kind: :warning, duration: 0s) }

fn refuse(file: File) {
  toasts.show("“{Files.name(file)}” isn't a series that this page can read.", kind: :error)
}

pub view Opening() {
  name = @title else return

  <dialog.AlertDialog aria-label="Opening “{name}”" on.close={}>
    <div class="stack">
      <h2>"Opening “{name}”…"</h2>
      <p class="row">
        <span class="spinner"></span>"This tab takes no edits until the file is in."
      </p>
    </div>
  </dialog.AlertDialog>
}
