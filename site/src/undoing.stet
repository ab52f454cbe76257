// Undo and Redo, which last until the page is reloaded or another tab changes the series.
import widgets/toasts
import ./opening
import ./rules/series { Series }
import ./script_box
import ./studio

const most_steps = 100

// `far_side` is the series before a step that's done, or after one that's undone. `script` is the
// text that the step took in, if it was one.
data Step { far_side: Series, script: Text? }

// The last step of each is the next to be taken.
var done: List<Step> = []
var undone: List<Step> = []

pub live can_undo = not @done.is_empty() and not opening.is_under_way
pub live can_redo = not @undone.is_empty() and not opening.is_under_way

pub fn record(take before: Series, take script: Text? = none) {
  @done.push(Step { far_side: before, script })
  if @done.size > most_steps { _ = @done.remove(0) }
  @undone.clear()
}

pub fn forget() { (@done, @undone) = ([], []) }

pub fn undo() {
  if not @can_undo { return }
  step = @done.pop() else return
  @undone.push(Step { far_side: studio.series, script: step.script })
  if cross(step) and step.script is some(script) { script_box.put_back(script) }
}

pub fn redo() {
  if not @can_redo { return }
  step = @undone.pop() else return
  @done.push(Step { far_side: studio.series, script: step.script })

  // As when it was first taken in, the text stays until the series is saved.
  if cross(step) and step.script is some(script) and studio.standing == :saved {
    script_box.take_out(script)
  }
}

// This comes after the step has been moved, since it can turn up another tab's work, and all steps
// are then forgotten.
fn cross(step: Step) -> Bool {
  if studio.replace_if_unchanged(copy studio.series, step.far_side) { return true }
  toasts.show(
    "Another tab has changed the series, so there's nothing to undo or redo.",
    kind: :warning,
  )
  false
}
