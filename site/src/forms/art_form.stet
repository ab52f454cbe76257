// Records what an inked panel really shows of a thing, which may not be what it should.
import ../art/portrait { Portrait }
import ../continuity
import ../rules/art_edits
import ../rules/looks { look_at }
import ../rules/series { Look }
import ../studio
import ../wording
import ./fields { HolderField }
import ./form { Form }
import ./open_form { Subject }

pub view ArtForm(subject: Subject) {
  live due = look_at(continuity.story, subject.at, subject.thing)

  // The look's states go with these details, even if another tab changes them meanwhile.
  var thing = subject.thing
  var look: Look = subject.panel.drawn(subject.thing.id) else @due
  var problem: Text? = none

  fn save() {
    (panel, id, drawn) = (copy subject.panel.id, copy @thing.id, copy @look)
    @problem = open_form.submit(series => art_edits.record_art(edit series, panel, id, drawn))
  }

  <Form
    title="{@thing.name}, as inked in {subject.panel.place.short()}"
    problem={@problem}
    on.save={save()}
  >
    <p class="muted">
      "Say what the art shows. If that isn't what the story calls for, it's flagged."
    </p>
    <div class="with-preview">
      <Portrait thing={@thing} look={@look}/>
      <div class="stack">
        for index, detail in @thing.details {
          <label>
            {detail.name}
            <select value={edit @look.states[index]}>
              for state in detail.states { <option value={state.id}>{state.name}</option> }
            </select>
          </label>
        }
        if @look.deleted_holder is not none {
          <p>{wording.held_by(studio.series, @look)}</p>
          <button type="button" on.click={@look.deleted_holder = none}>"Change the holder"</button>
        } else if @thing.kind == :prop {
          <HolderField label="Held by" holder={edit @look.holder}/>
        }
      </div>
    </div>
    view extra() {
      <button
        type="button"
        disabled={@look == @due}
        on.click={(@thing, @look) = (subject.thing, @due)}
      >
        "Match the story"
      </button>
    }
  </Form>
}
