// Records what happens to a thing in a panel: an injury, a repair, a handover or its end.
import unicode
import ../art/portrait { Portrait }
import ../continuity
import ../rules/event_edits { Events }
import ../rules/looks { holder_after, state_after }
import ../rules/series { Detail, Handover, Id, Look, State, Thing, added_state }
import ../studio
import ../wording
import ./fields { HolderField, MarkOptions }
import ./form { Form }
import ./open_form { Subject }

// What's chosen for one detail. That's none for no change, or the id of `fresh` for a new state.
data Row { detail: Detail, before: Id, chosen: Id?, fresh: State }

fn rows_for(subject: Subject) -> List<Row> {
  subject.thing.details.map(detail => Row {
    detail,
    before: state_after(continuity.story[..subject.at], detail),
    chosen: subject.panel.changes.get(detail.id),
    fresh: added_state(studio.new_id(), ""),
  })
}

// A new state that has an old one's name is that one, or the two would never match as references.
fn Row.state(self) -> State? {
  id = try @chosen
  if id != @fresh.id { return @detail.state(id) }
  known =
    @detail.states.first_where(it => unicode.name_key(it.name) == unicode.name_key(@fresh.name))
  known else State { ..@fresh, name: unicode.trim(@fresh.name) }
}

pub view EventsForm(subject: Subject) {
  var rows = rows_for(subject)
  var changes_hands = subject.panel.handovers.has(subject.thing.id)
  var handover: Handover = subject.panel.handovers.get(subject.thing.id)
    else Handover { from: holder_after(continuity.story[..subject.at], subject.thing) }
  var is_exit = subject.panel.exits.has(subject.thing.id)
  var problem: Text? = none

  fn save() {
    var events = Events {
      handover: if @changes_hands { @handover } else { none },
      is_exit: @is_exit,
    }

    for row in @rows { events.states[row.detail.id] = row.state() else continue }
    (panel, thing) = (copy subject.panel.id, copy subject.thing.id)
    @problem = problem_with(events)
      else open_form.submit(series => event_edits.record_events(edit series, panel, thing, events))
  }

  <Form
    title="{subject.thing.name} in panel {subject.panel.place.short()}"
    problem={@problem}
    on.save={save()}
  >
    <p class="muted">"A change shows from this panel on, in story order."</p>
    <div class="with-preview">
      <Preview thing={subject.thing} rows={@rows}/>
      <div class="stack">
        for index, _ in @rows key index { <RowFields row={edit @rows[index]}/> }
        if @rows.is_empty() {
          <p>"To track an injury or a repair, first give it a detail, under Cast."</p>
        }
        if subject.thing.kind == :prop {
          <label><input type="checkbox" checked={edit @changes_hands}/>"Changes hands here"</label>
        }
        if @changes_hands {
          <div class="fields">
            <HolderField label="From" holder={edit @handover.from}/>
            <HolderField label="To" holder={edit @handover.to}/>
          </div>
        }
        <label>
          <input type="checkbox" checked={edit @is_exit}/>"{wording.exit(subject.thing)} here"
        </label>
      </div>
    </div>
  </Form>
}

fn problem_with(events: Events) -> Text? {
  if events.states.any((_, state) => state.name.is_empty()) { return "Give the new state a name." }
  if events.handover is some(it) and it.from == it.to { return "It has to go to someone else." }
  none
}

view Preview(thing: Thing, rows: [Row]) {
  details = rows.map(row => Detail { ..row.detail, states: row.detail.states + [row.fresh] })
  look = Look { states: rows.map(row => row.state()?.id else row.before) }

  <Portrait thing={Thing { ..thing, details }} look={look}/>
}

view RowFields(edit row: Row) {
  <label>
    {@row.detail.name}
    <select value={edit @row.chosen}>
      <option value="">"No change ({wording.state_name(@row.detail, @row.before)})"</option>
      for state in @row.detail.states { <option value={state.id}>{state.name}</option> }
      <option value={@row.fresh.id}>"Something new…"</option>
    </select>
  </label>
  if @row.chosen == @row.fresh.id {
    <div class="fields">
      <label>"New state" <input value={edit @row.fresh.name} placeholder="soaked"/></label>
      <label>"Sketched as" <select value={edit @row.fresh.mark}><MarkOptions/></select></label>
    </div>
  }
}
