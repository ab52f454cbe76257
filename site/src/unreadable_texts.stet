// The saved series that can't be read. Each is kept as the text that it is, until it's discarded.
import storage
import ./studio

// Before the series' slot saves over a text that it can't read, it copies that to a key that begins
// like this. If there's no room for the copy, it doesn't save.
const set_aside_prefix = "{studio.slot_key}.unread"

// Each such text, whether it's still in the slot or has been set aside.
pub var all: List<Text> = []

live other_tabs = storage.watch(studio.slot_key, on.outside_change: look_again())

task follow_slot {
  restart on studio.is_unreadable

  look_again()
}

fn set_aside_keys() -> List<Text> {
  Storage.keys(:unsent).filter(key => key.starts_with(set_aside_prefix))
}

pub fn look_again() {
  var texts = List<Text>()
  for key in set_aside_keys() {
    if Storage.get(:unsent, key) is some(text) and not texts.has(text) { texts.push(text) }
  }

  if studio.unreadable_text() is some(text) and not texts.has(text) { texts.push(text) }
  @all = texts
}

// It goes by the text, since another tab may have moved that, or put something else in its place.
pub fn discard(text: Str) {
  for key in set_aside_keys() {
    if Storage.get(:unsent, key) == text { _ = Storage.set(:unsent, key, none) }
  }

  studio.save_over(text)
  look_again()
}
