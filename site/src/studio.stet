// The series that's open, which is saved in the browser. Every change to it goes through here.
import json
import storage
import extra/undo
import widgets/toasts
import ./rules/contradictions { in_story }
import ./rules/edits { Refusal }
import ./rules/order
import ./rules/series { Id, Series }
import ./rules/soundness { is_sound }
import ./sample/sample
import ./wording

const undo_steps = 100

var history = undo.History<Series>.new(undo_steps)

// Undoing past another tab's change would erase its work.
live store = storage.slot(
  "series",
  sample.series(),
  from_text: read_saved,
  area: :unsent,
  on.outside_change: @history.clear(),
)

pub live series = @store.value
pub live is_unreadable = @store.is_unreadable
pub live can_undo = @history.can_undo()
pub live can_redo = @history.can_redo()

pub live story = @series.story()
pub live reading_route = order.route(@story, :reading)
pub live flashbacks = order.flashbacks(@story)
pub live contradictions = in_story(@story, @series.things)
pub live flagged = Set.of(@contradictions.map(found => found.at))

fn read_saved(text: Str) -> Series? {
  saved = try json.try_decode<Series>(text)
  if is_sound(saved) { saved } else { none }
}

// Makes a change as one step that Undo reverses. If it's refused, nothing is changed.
pub fn try_change(make_change: pure fn(edit Series) fails Refusal) fails Refusal {
  before = @store.change(current => {
    was = copy current
    make_change(edit current)
    if not is_sound(current) { fail Refusal.missing }
    was
  })

  if before != @series { @history.record(before) }
}

// The same, for a button that has nowhere of its own to say why it was refused.
pub fn change(make_change: pure fn(edit Series) fails Refusal) {
  try_change(make_change) catch refusal { toasts.show(wording.refusal(refusal), kind: :error) }
}

// Ids are random, so that two tabs never pick the same one.
pub fn new_id() -> Id { Random.below(1 << 48).hex(12) }

pub fn undo() {
  var restored = copy @series
  if @history.undo(edit restored) { restore(restored) }
}

pub fn redo() {
  var restored = copy @series
  if @history.redo(edit restored) { restore(restored) }
}

// A tab that was frozen may only now hear of another's work, which the slot's `set` would erase.
fn restore(restored: Series) {
  shown = copy @series
  is_restored = @store.change(current => {
    if current != shown { return false }
    current = copy restored
    true
  })

  if not is_restored {
    toasts.show(
      "Another tab has changed the series, so there's nothing to undo or redo.",
      kind: :warning,
    )
  }
}
