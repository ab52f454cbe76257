// The series that's open, which is saved in the browser. Every change to it goes through here.
import json
import storage
import extra/undo
import widgets/toasts
import ./rules/edits { Refusal }
import ./rules/series { Id, Series }
import ./rules/soundness { is_sound }
import ./sample/sample
import ./saving
import ./screens/script/box
import ./wording

const undo_steps = 100
const slot_key = "series"

// Before the slot saves over a text that it can't read, it copies that to a key that begins like
// this. If there's no room for the copy, it doesn't save.
const set_aside_prefix = "series.unread"

// The series after a step, and the script that the step took in, if it was one.
data Version { series: Series, script: Text? }

var history = undo.History<Version>.new(undo_steps)
var latest_script: Text? = none

// The title of the file that's opening. Until that's over, this tab makes no other change.
pub var opening: Text? = none

// Undoing past another tab's change would erase its work.
live store = storage.slot(
  slot_key,
  sample.series(),
  from_text: read_saved,
  area: :unsent,
  shows_notice: false,
  on.outside_change: @history.clear(),
)

live saver = saving.saver(@store, slot_key, series_in)

pub live series = @store.value
pub live is_stand_in = @store.found is none
pub live standing = @saver.standing
pub live can_undo = @history.can_undo() and @opening is none
pub live can_redo = @history.can_redo() and @opening is none

// Each saved text that can't be read, whether it's still in the slot or has been set aside.
pub var unreadable: List<Text> = []

live other_tabs = storage.watch(slot_key, on.outside_change: find_unreadable())

task follow_slot {
  restart on @store.is_unreadable

  find_unreadable()
}

fn read_saved(text: Str) -> Series? {
  saved = try json.try_decode<Series>(text)
  if is_sound(saved) { saved } else { none }
}

fn series_in(saved: Text?) -> Series {
  read_saved(saved else return sample.series()) else sample.series()
}

// Makes a change as one step that Undo reverses. If it's refused, nothing is changed. If it takes
// in a `script`, Undo gives that text back.
pub fn try_change(make_change: pure fn(edit Series) fails Refusal, take script: Text? = none)
    fails Refusal {
  if @opening is not none { fail Refusal.file_opening }
  before = save(current => {
    was = copy current
    make_change(edit current)
    if not is_sound(current) { fail Refusal.missing }
    was
  })

  if before != @series { record(before, script) }
}

// The same, for a button that has nowhere of its own to say why it was refused.
pub fn change(make_change: pure fn(edit Series) fails Refusal) {
  try_change(make_change) catch refusal { toasts.show(wording.refusal(refusal), kind: :error) }
}

pub fn set_opening(take title: Text?) { @opening = title }

// What someone has agreed to replace. The two differ in a tab that's behind or has unsaved edits.
pub type Seen { shown: Series, saved: Text? }

pub fn see() -> Seen {
  Seen { shown: @series, saved: Storage.get(:unsent, slot_key) }
}

// Puts a file's series in this one's place, or returns false if another tab has changed that since
// it was seen. It's a step even if they're alike, or Undo would take back the edit before it.
pub fn open(opened: Series, seen: Seen) -> Bool {
  is_untouched = Storage.get(:unsent, slot_key) == seen.saved
  is_opened = save(current => {
    if not is_untouched or current != seen.shown { return false }
    current = copy opened
    true
  })

  if is_opened { record(copy seen.shown, none) }
  is_opened
}

fn record(take before: Series, take script: Text?) {
  @history.record(Version { series: before, script: @latest_script })
  @latest_script = script
}

// Ids are random, so that two tabs never pick the same one.
pub fn new_id() -> Id { Random.below(1 << 48).hex(12) }

pub fn undo() {
  if not @can_undo { return }
  undone = copy @latest_script
  var version = Version { series: @series, script: undone }
  @history.undo(edit version)
  if not restore(version) { return }
  if undone is some(script) { box.put_back(script) }
}

pub fn redo() {
  if not @can_redo { return }
  var version = Version { series: @series, script: @latest_script }
  @history.redo(edit version)
  if not restore(version) { return }

  // As when it was first taken in, the text stays until the series is saved.
  if version.script is some(script) and @standing == :saved { box.take_out(script) }
}

// A tab that was frozen may only now hear of another's work, which the slot's `set` would erase.
fn restore(version: Version) -> Bool {
  shown = copy @series
  is_restored = save(current => {
    if current != shown { return false }
    current = copy version.series
    true
  })

  if is_restored {
    @latest_script = copy version.script
  } else {
    toasts.show(
      "Another tab has changed the series, so there's nothing to undo or redo.",
      kind: :warning,
    )
  }

  is_restored
}

// The room that this finds may also do for a script that had none.
fn save<R: Owned, E>(make_change: pure fn(edit Series) -> R fails E) -> R fails E {
  answer = @saver.change(make_change)
  box.save_again()
  find_unreadable()
  answer
}

// Goes on from the saved series. Undo would bring back the old one, over the other tab's work.
pub fn drop_edits() {
  @saver.drop_edits()
  @history.clear()
  find_unreadable()
}

fn set_aside_keys() -> List<Text> {
  Storage.keys(:unsent).filter(key => key.starts_with(set_aside_prefix))
}

fn find_unreadable() {
  var texts = List<Text>()
  for key in set_aside_keys() {
    if Storage.get(:unsent, key) is some(text) and not texts.has(text) { texts.push(text) }
  }

  // The slot can be behind what's saved, as it is after a save that failed. Reading the text again
  // is too slow for every edit, so that's kept for when there's a sign of trouble.
  if (@store.is_unreadable or @store.has_failed) and Storage.get(:unsent, slot_key) is some(text) {
    if read_saved(text) is none and not texts.has(text) { texts.push(text) }
  }

  @unreadable = texts
}

// It goes by the text, since another tab may have moved that, or put something else in its place.
pub fn discard(text: Str) {
  for key in set_aside_keys() {
    if Storage.get(:unsent, key) == text { _ = Storage.set(:unsent, key, none) }
  }

  // What's shown takes its place, since that may have work that there was no room to save.
  shown = copy @series
  if Storage.get(:unsent, slot_key) == text and Storage.set(:unsent, slot_key, none) {
    @saver.set(shown)
  }

  find_unreadable()
}
