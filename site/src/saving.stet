// When a slot can't save, it goes on showing the change. If another tab then saves, the slot won't
// save again, so as not to erase that. This tells those apart, and gives a way out of the second.
import json { Json }
import storage

// How what a tab shows stands with what's saved. It's `overtaken` if it has edits that aren't
// saved, and another tab has saved since.
pub type Standing = saved | unsaved | overtaken

// Every save of the slot has to go through this. `value_of` says what a saved text opens as.
pub helper saver<T: Json + Copy + Owned + Equal>(
  slot: storage.slot<T>,
  key: Str,
  value_of: fn(Text?) -> T,
) {
  // While saves are failing, the text that was saved when that began, and the one that's saved now.
  var base: Text? = none
  var latest: Text? = none

  live other_tabs = storage.watch(key, on.outside_change: look_again())

  pub live standing: Standing = if not slot.has_failed {
    :saved
  } else if @latest != @base {
    :overtaken
  } else if slot.value != value_of(@base) {
    :unsaved
  } else {
    :saved
  }

  pub fn change<R: Owned, E>(make_change: pure fn(edit T) -> R fails E) -> R fails E {
    had_failed = slot.has_failed
    answer = slot.change(make_change)
    look_again()
    if not had_failed { @base = copy @latest }
    answer
  }

  // Saves `value` in place of whatever is there.
  pub fn set(value: T) {
    slot.set(value)
    look_again()
    @base = copy @latest
  }

  // Only a save makes the slot give up its own edits, so this saves just what's there already.
  pub fn drop_edits() { set(value_of(Storage.get(:unsent, key))) }

  fn look_again() {
    @latest = if slot.has_failed { Storage.get(:unsent, key) } else { none }
  }
}
