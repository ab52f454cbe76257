// The series that's open, which is saved in the browser. Every change to it goes through here.
import json
import storage
import extra/undo
import widgets/toasts
import ./rules/edits { Refusal }
import ./rules/series { Id, Series }
import ./rules/soundness { is_sound }
import ./sample/sample
import ./saving
import ./script_box
import ./unreadable_texts
import ./wording

const undo_steps = 100
pub const slot_key = "series"

// The series after a step, and the script that the step took in, if it was one.
data Version { series: Series, script: Text? }

var history = undo.History<Version>.new(undo_steps)
var latest_script: Text? = none

// The title of the file that's opening. Until that's over, this tab makes no other change.
pub var opening: Text? = none

// Undoing past another tab's change would erase its work.
live store = storage.slot(
  slot_key,
  sample.series(),
  from_text: read_saved,
  area: :unsent,
  shows_notice: false,
  on.outside_change: @history.clear(),
)

live saver = saving.saver(@store, slot_key, series_in)

pub live series = @store.value
pub live is_stand_in = @store.found is none
pub live is_unreadable = @store.is_unreadable
pub live standing = @saver.standing
pub live can_undo = @history.can_undo() and @opening is none
pub live can_redo = @history.can_redo() and @opening is none

pub fn saved_text() -> Text? { Storage.get(:unsent, slot_key) }

fn read_saved(text: Str) -> Series? {
  saved = try json.try_decode<Series>(text)
  if is_sound(saved) { saved } else { none }
}

fn series_in(saved: Text?) -> Series {
  read_saved(saved else return sample.series()) else sample.series()
}

// Makes a change as one step that Undo reverses. If it's refused, nothing is changed. If it takes
// in a `script`, Undo gives that text back.
pub fn try_change(make_change: pure fn(edit Series) fails Refusal, take script: Text? = none)
    fails Refusal {
  if @opening is not none { fail Refusal.file_opening }
  before = save(current => {
    was = copy current
    make_change(edit current)
    if not is_sound(current) { fail Refusal.missing }
    was
  })

  if before != @series { record(before, script) }
}

// The same, for a button that has nowhere of its own to say why it was refused.
pub fn change(make_change: pure fn(edit Series) fails Refusal) {
  try_change(make_change) catch refusal { toasts.show(wording.refusal(refusal), kind: :error) }
}

pub fn set_opening(take title: Text?) { @opening = title }

// What someone has agreed to replace. The two differ in a tab that's behind or has unsaved edits.
pub type Seen { shown: Series, saved: Text? }

pub fn see() -> Seen { Seen { shown: @series, saved: saved_text() } }

// Puts a file's series in this one's place, or returns false if another tab has changed that since
// it was seen. It's a step even if they're alike, or Undo would take back the edit before it.
pub fn open(opened: Series, seen: Seen) -> Bool {
  is_untouched = saved_text() == seen.saved
  is_opened = save(current => {
    if not is_untouched or current != seen.shown { return false }
    current = copy opened
    true
  })

  if is_opened { record(copy seen.shown, none) }
  is_opened
}

fn record(take before: Series, take script: Text?) {
  @history.record(Version { series: before, script: @latest_script })
  @latest_script = script
}

// Ids are random, so that two tabs never pick the same one.
pub fn new_id() -> Id { Random.below(1 << 48).hex(12) }

pub fn undo() {
  if not @can_undo { return }
  undone = copy @latest_script
  var version = Version { series: @series, script: undone }
  @history.undo(edit version)
  if not restore(version) { return }
  if undone is some(script) { script_box.put_back(script) }
}

pub fn redo() {
  if not @can_redo { return }
  var version = Version { series: @series, script: @latest_script }
  @history.redo(edit version)
  if not restore(version) { return }

  // As when it was first taken in, the text stays until the series is saved.
  if version.script is some(script) and @standing == :saved { script_box.take_out(script) }
}

// A tab that was frozen may only now hear of another's work, which the slot's `set` would erase.
fn restore(version: Version) -> Bool {
  shown = copy @series
  is_restored = save(current => {
    if current != shown { return false }
    current = copy version.series
    true
  })

  if is_restored {
    @latest_script = copy version.script
  } else {
    toasts.show(
      "Another tab has changed the series, so there's nothing to undo or redo.",
      kind: :warning,
    )
  }

  is_restored
}

// The room that this finds may also do for a script that had none.
fn save<R: Owned, E>(make_change: pure fn(edit Series) -> R fails E) -> R fails E {
  answer = @saver.change(make_change)
  script_box.save_again()
  unreadable_texts.look_again()
  answer
}

// Goes on from the saved series. Undo would bring back the old one, over the other tab's work.
pub fn drop_edits() {
  @saver.drop_edits()
  @history.clear()
  unreadable_texts.look_again()
}

// The slot can be behind what's saved, as it is after a save that failed. Reading the text again is
// too slow for every edit, so that's kept for when there's a sign of trouble.
pub fn unreadable_text() -> Text? {
  if not @store.is_unreadable and not @store.has_failed { return none }
  text = try saved_text()
  if read_saved(text) is none { text } else { none }
}

// If the slot has this text, what's shown takes its place, since that may have work that there was
// no room to save.
pub fn save_over(text: Str) {
  shown = copy @series
  if saved_text() == text and Storage.set(:unsent, slot_key, none) { @saver.set(shown) }
}
