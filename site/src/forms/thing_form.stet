// Adds a character, a prop or a room, or changes which of its details are tracked.
import icons { Icon }
import router
import unicode
import widgets/toasts
import ../address
import ../art/portrait { Portrait }
import ../rules/cast_edits
import ../rules/series { Detail, Kind, Look, State, Thing }
import ../rules/staging { Figure }
import ../studio
import ./detail_fields { DetailFields }
import ./fields { HolderField }
import ./form { Form }
import ./open_form

pub fn blank(kind: Kind) -> Thing {
  figure = Figure.all.first_where(it => it.kind == kind) else panic("each kind has a figure")
  Thing { id: studio.new_id(), kind, name: "", figure }
}

pub view ThingForm(original: Thing, is_new: Bool) {
  var draft = original
  var problem: Text? = none

  fn add_detail() {
    start = State { id: studio.new_id(), name: "intact" }
    @draft.details.push(Detail { id: studio.new_id(), name: "", states: [start] })
  }

  fn save() {
    thing = trimmed(@draft)
    @problem = problem_with(thing) else store(thing, is_new)
  }

  <Form
    title="{if is_new { "New" } else { "Edit" }} {@draft.kind.name}"
    problem={@problem}
    on.save={save()}
  >
    <div class="with-preview">
      // The preview has each detail's last state, so that it shows where the marks will go.
      <Portrait
        thing={@draft}
        look={Look { states: @draft.details.map(it => it.states[it.states.size - 1].id) }}
      />
      <Basics draft={edit @draft}/>
    </div>
    <h3>"Details that can change"</h3>
    for index, detail in @draft.details {
      <DetailFields
        kind={@draft.kind}
        detail={edit @draft.details[index]}
        on.remove={@draft.details.retain(it => it.id != detail.id)}
      />
    }
    <div>
      <button type="button" on.click={add_detail()}><Icon name={icons.plus}/>"Add a detail"</button>
    </div>
    view extra() {
      if not is_new {
        <button type="button" class="danger" on.click={delete(original)}>
          "Delete {original.kind.name}"
        </button>
      }
    }
  </Form>
}

view Basics(edit draft: Thing) {
  <div class="stack">
    <div class="fields">
      <label>"Name" <input value={edit @draft.name} autofocus/></label>
      <label>
        "Figure"
        <select value={edit @draft.figure}>
          for figure in Figure.all if figure.kind == @draft.kind {
            <option value={figure.name}>{figure.label}</option>
          }
        </select>
      </label>
    </div>
    <label>"What never changes" <input value={edit @draft.notes}/></label>
    if @draft.kind == :prop {
      <HolderField label="Who has it when the story begins" holder={edit @draft.first_holder}/>
    }
  </div>
}

fn trimmed(take thing: Thing) -> Thing {
  (thing.name, thing.notes) = (unicode.trim(thing.name), unicode.trim(thing.notes))
  for edit detail in thing.details {
    detail.name = unicode.trim(detail.name)
    detail.states = detail.states.map(state => State { ..state, name: unicode.trim(state.name) })
  }

  thing
}

// A checklist goes by names, so two that are alike would be no use to whoever reads it.
fn problem_with(thing: Thing) -> Text? {
  others = studio.series.things.filter(it => it.id != thing.id).map(it => unicode.name_key(it.name))
  if thing.name.is_empty() { return "Give the {thing.kind.name} a name." }
  if others.has(unicode.name_key(thing.name)) {
    return "Something else is already called “{thing.name}”."
  }

  if not are_named_apart(thing.details.map(it => it.name)) {
    return "Give each detail a name of its own."
  }

  muddled =
    try thing.details.first_where(it => not are_named_apart(it.states.map(state => state.name)))
  "Give each state of “{muddled.name}” a name of its own."
}

fn are_named_apart(names: [Text]) -> Bool {
  not names.has("") and Set.of(names.map(name => unicode.name_key(name))).size == names.size
}

fn store(thing: Thing, is_new: Bool) -> Text? {
  open_form.submit(series => {
    if is_new { series.things.push(thing) } else { cast_edits.revise_thing(edit series, thing) }
  })
}

fn delete(take thing: Thing) {
  studio.change(series => cast_edits.remove_thing(edit series, thing.id))
  toasts.show("Deleted {thing.name} from every panel. Undo reverses that.")
  open_form.close()
  router.push(address.of_screen(:cast))
}
