// The series that's open, which is saved in the browser. Every change to it goes through here.
import json
import storage
import widgets/toasts
import ./opening
import ./rules/edits { Refusal }
import ./rules/series { Id, Series }
import ./rules/soundness { is_sound }
import ./sample/sample
import ./saving
import ./script_box
import ./undoing
import ./unreadable_texts
import ./wording

pub const slot_key = "series"

// Undoing past another tab's change would erase its work.
live store = storage.slot(
  slot_key,
  sample.series(),
  from_text: read_saved,
  area: :unsent,
  shows_notice: false,
  on.outside_change: undoing.forget(),
)

live saver = saving.saver(@store, slot_key, series_in)

pub live series = @store.value
pub live is_stand_in = @store.found is none
pub live is_unreadable = @store.is_unreadable
pub live standing = @saver.standing

pub fn saved_text() -> Text? { Storage.get(:unsent, slot_key) }

fn read_saved(text: Str) -> Series? {
  saved = try json.try_decode<Series>(text)
  if is_sound(saved) { saved } else { none }
}

fn series_in(saved: Text?) -> Series {
  read_saved(saved else return sample.series()) else sample.series()
}

// Makes a change as one step that Undo reverses. If it's refused, nothing is changed. If it takes
// in a `script`, Undo gives that text back.
pub fn try_change(make_change: pure fn(edit Series) fails Refusal, take script: Text? = none)
    fails Refusal {
  if opening.is_under_way { fail Refusal.file_opening }
  before = save(current => {
    was = copy current
    make_change(edit current)
    if not is_sound(current) { fail Refusal.missing }
    was
  })

  if before != @series { undoing.record(before, script) }
}

// The same, for a button that has nowhere of its own to say why it was refused.
pub fn change(make_change: pure fn(edit Series) fails Refusal) {
  try_change(make_change) catch refusal { toasts.show(wording.refusal(refusal), kind: :error) }
}

// Puts `next` in the place of the series, unless that's no longer `shown`. A tab that was frozen
// may only now hear of another's work, which the slot's `set` would erase.
pub fn replace_if_unchanged(shown: Series, next: Series) -> Bool {
  save(current => {
    if current != shown { return false }
    current = copy next
    true
  })
}

// Takes in any work of another tab's that this one hasn't heard of.
pub fn catch_up() {
  save(_ => {})
}

// Ids are random, so that two tabs never pick the same one.
pub fn new_id() -> Id { Random.below(1 << 48).hex(12) }

// The room that this finds may also do for a script that had none.
fn save<R: Owned, E>(make_change: pure fn(edit Series) -> R fails E) -> R fails E {
  answer = @saver.change(make_change)
  script_box.save_again()
  unreadable_texts.look_again()
  answer
}

// Goes on from the saved series. Undo would bring back the old one, over the other tab's work.
pub fn drop_edits() {
  @saver.drop_edits()
  undoing.forget()
  unreadable_texts.look_again()
}

// The slot can be behind what's saved, as it is after a save that failed. Reading the text again is
// too slow for every edit, so that's kept for when there's a sign of trouble.
pub fn unreadable_text() -> Text? {
  if not @store.is_unreadable and not @store.has_failed { return none }
  text = try saved_text()
  if read_saved(text) is none { text } else { none }
}

// If the slot has this text, what's shown takes its place, since that may have work that there was
// no room to save.
pub fn save_over(text: Str) {
  shown = copy @series
  if saved_text() == text and Storage.set(:unsent, slot_key, none) { @saver.set(shown) }
}
