// Records that one thing in an inked panel has been put right.
import ../continuity
import ../rules/art_edits
import ../rules/contradictions { Contradiction }
import ../rules/looks { look_at }
import ../studio

// A double click counts once, since the next entry moves up under the pointer.
pub view RedrawnButton(found: Contradiction) {
  <button on.click={if event.click_count < 2 { mark_redrawn(found) }}>
    "Mark as redrawn"
  </button>
}

fn mark_redrawn(take found: Contradiction) {
  panel = copy continuity.story[found.at].id
  if found.problem == :left_over {
    return studio.change(series => art_edits.paint_out(edit series, panel, found.thing))
  }

  due = look_at(continuity.story, found.at, studio.series.thing(found.thing) else return)
  studio.change(series => art_edits.record_art(edit series, panel, found.thing, due))
}
