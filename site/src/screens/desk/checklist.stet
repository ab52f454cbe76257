// The drawing checklist for the centered panel.
import icons { Icon }
import ../../continuity
import ../../rules/art_edits
import ../../rules/checklist { items }
import ../../rules/series { Panel }
import ../../studio
import ./thing_card { LeftoverCard, ThingCard }

pub view Checklist(at: Size) {
  panel = continuity.story.get(at) else return

  <aside aria-labelledby="checklist">
    <header>
      <div>
        <h2 id="checklist">"Drawing checklist"</h2>
        <small class="progress muted">
          if panel.is_inked() { "Inked" } else { {progress(at)} }
        </small>
      </div>
      <button
        class.primary={not panel.is_inked()}
        on.click={if event.click_count < 2 { toggle_ink(panel) }}
      >
        if panel.is_inked() {
          <Icon name={icons.pencil}/>
          "Back to pencil"
        } else {
          <Icon name={icons.pen_tool}/>
          "Mark as inked"
        }
      </button>
    </header>
    for found in continuity.contradictions
        if found.at == at and found.problem == :left_over
        key found.thing {
      <LeftoverCard found={found}/>
    }
    if panel.cast.is_empty() {
      <p class="empty">"Nothing is in this panel yet. Edit it to say what appears."</p>
    }
    for thing in studio.series.cast_of(panel) { <ThingCard at={at} thing={thing}/> }
  </aside>
}

fn progress(at: Size) -> Text {
  panel = continuity.story[at]
  lines = studio.series.cast_of(panel).flat_map(thing => items(continuity.story, at, thing))
  "{lines.count(line => panel.ticked.has(line.fact))} of {lines.size} ticked"
}

// A double click counts once, or "Back to pencil" would ink the panel again and hide its mistakes.
fn toggle_ink(panel: Panel) {
  (id, is_inked) = (copy panel.id, panel.is_inked())
  studio.change(series => {
    if is_inked {
      art_edits.return_to_pencil(edit series, id)
    } else {
      art_edits.ink(edit series, id)
    }
  })
}
