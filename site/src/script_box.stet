// The script that's being written, which is saved in the browser until it's taken in.
import json { Json }
import storage
import ./saving

const slot_key = "script"

// It's not `is_typed` while it's just as a chapter filled it.
pub data Contents { text: Text = "", is_typed: Bool = false }
pub Contents is Json

// Whether it has words that would be lost if it were replaced.
pub fn Contents.has_typing(self) -> Bool { @is_typed and not @text.is_blank() }

live store = storage.slot(slot_key, Contents {}, area: :unsent, shows_notice: false)
live saver = saving.saver(@store, slot_key, contents_in)

pub live contents = @store.value
pub live standing = @saver.standing

fn contents_in(saved: Text?) -> Contents {
  json.try_decode<Contents>(saved else return Contents {}) else Contents {}
}

// With `over`, it only replaces that text, since a tab that was frozen may not have seen the
// newest.
pub fn save(take next: Contents, take over: Text? = none) -> Bool {
  @saver.change(current => {
    if over is some(text) and current.text != text { return false }
    current = copy next
    true
  })
}

// Empties the box if it has just this script.
pub fn take_out(script: Str) { _ = save(Contents {}, over: Text(script)) }

pub fn put_back(script: Str) {
  @saver.change(current => {
    if not current.has_typing() { current = Contents { text: script, is_typed: true } }
  })
}

pub fn save_again() {
  if @standing == :unsaved {
    @saver.change(_ => {})
  }
}

pub fn drop_edits() { @saver.drop_edits() }
