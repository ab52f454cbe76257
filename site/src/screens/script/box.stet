// The script that's being written, which is saved in the browser until it's taken in.
import json { Json }
import storage

// It's not `is_typed` while it's just as a chapter filled it.
pub data Contents { text: Text = "", is_typed: Bool = false }
pub Contents is Json

live store = storage.slot("script", Contents {}, area: :unsent)

pub live contents = @store.value

// With `over`, it only replaces that text, since a tab that was frozen may not have seen the
// newest.
pub fn save(take next: Contents, take over: Text? = none) -> Bool {
  @store.change(current => {
    if over is some(text) and current.text != text { return false }
    current = copy next
    true
  })
}
