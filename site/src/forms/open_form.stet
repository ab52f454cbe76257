// Which form is open, if any.
import widgets/toasts
import ../rules/edits { Refusal }
import ../rules/series { Id, Panel, Series, Thing }
import ../studio
import ../wording
import ./art_form { ArtForm }
import ./events_form { EventsForm }
import ./panel_form { EditPanelForm, NewPanelForm }
import ./scene_form { SceneForm }
import ./thing_form { ThingForm }
import ./title_form { TitleForm }

// A scene that has no id is a new one. A thing comes as it was when its form was opened.
pub type Request =
  | title
  | scene(Id?)
  | new_panel(scene: Id)
  | panel(Id)
  | new_thing(Thing)
  | thing(Thing)
  | events(panel: Id, thing: Id)
  | art(panel: Id, thing: Id)

var request: Request? = none

pub fn open(take wanted: Request) { @request = wanted }

pub fn close() { @request = none }

// Makes a form's change and closes it. If that's refused, the form stays, and this says why.
pub fn submit(make_change: pure fn(edit Series) fails Refusal) -> Text? {
  studio.try_change(make_change) catch refusal { return wording.refusal(refusal) }
  close()
  none
}

// One thing in one panel.
pub data Subject { at: Size, panel: Panel, thing: Thing }

fn subject(panel: Str, thing: Str) -> Subject? {
  at = try studio.story.find_where(it => it.id == panel)
  Subject { at, panel: studio.story[at], thing: try studio.series.thing(thing) }
}

pub view OpenForm() {
  match @request {
    none => {}
    some(:title) => <TitleForm/>
    some(:scene(id)) => <SceneForm id={id}/>
    some(:new_panel(scene)) => <NewPanelForm scene={scene}/>
    some(:panel(id)) => <EditPanelForm id={id}/>
    some(:new_thing(thing)) => <ThingForm key={thing.id} original={thing} is_new={true}/>
    some(:thing(thing)) => <ThingForm key={thing.id} original={thing} is_new={false}/>
    some(:events(panel, thing)) => {
      if subject(panel, thing) is some(it) {
        <EventsForm key={(panel, thing)} subject={it}/>
      } else {
        <Vanished/>
      }
    }
    some(:art(panel, thing)) => {
      if subject(panel, thing) is some(it) {
        <ArtForm key={(panel, thing)} subject={it}/>
      } else {
        <Vanished/>
      }
    }
  }
}

view Vanished() {
  task give_up {
    toasts.show("Another tab has deleted what that form was about.", kind: :warning)
    close()
  }
}
