// Which form is open, if any.
import widgets/toasts
import ../continuity
import ../rules/edits { Refusal }
import ../rules/overtaking
import ../rules/series { Id, Panel, Series, Thing, position_in }
import ../studio
import ../wording
import ./art_form { ArtForm }
import ./events_form { EventsForm }
import ./panel_form { EditPanelForm, NewPanelForm }
import ./scene_form { SceneForm }
import ./thing_form { ThingForm }
import ./title_form { TitleForm }

// A scene that has no id is a new one.
pub type Request =
  | title
  | scene(Id?)
  | new_panel(scene: Id)
  | panel(Id)
  | new_thing(Thing)
  | thing(Id)
  | events(panel: Id, thing: Id)
  | art(panel: Id, thing: Id)

// `series` is as it was when the form opened. A panel's or a thing's form begins from that.
data Opened { request: Request, series: Series }

var opened: Opened? = none

pub fn open(take request: Request) { @opened = Opened { request, series: studio.series } }

pub fn close() { @opened = none }

// Makes a form's change and closes it. If that's refused, the form stays, and this says why. A
// panel's form passes the things that it has `kept` in the cast.
pub fn submit(make_change: pure fn(edit Series) fails Refusal, kept: [Id] = []) -> Text? {
  form = copy @opened else panic("only a form that's open is submitted")
  studio.try_change(series => {
    check_not_overtaken(form, series, kept)
    make_change(edit series)
  }) catch refusal {
    return wording.refusal(refusal)
  }

  close()
  none
}

// This is all that any form refuses for another tab's sake. There's no `else` here, so a new kind
// of form has to say what it writes over.
fn check_not_overtaken(form: Opened, now: Series, kept: [Id]) {
  match form.request {
    :title => overtaking.check_title(form.series, now)
    :scene(some(id)) => overtaking.check_scene(form.series, now, id)
    :panel(id) => overtaking.check_panel(form.series, now, id, kept)
    :thing(id) => overtaking.check_thing(form.series, now, id)
    :events(panel, thing) => overtaking.check_events(form.series, now, panel, thing)
    :art(panel, thing) => overtaking.check_art(form.series, now, panel, thing)
    :scene(none) | :new_panel(_) | :new_thing(_) => {}
  }
}

// One thing in one panel.
pub data Subject { at: Size, panel: Panel, thing: Thing }

fn subject(panel: Str, thing: Str) -> Subject? {
  at = try position_in(continuity.story, panel)
  Subject { at, panel: continuity.story[at], thing: try studio.series.thing(thing) }
}

pub view OpenForm() {
  form = @opened else return

  match form.request {
    :title => <TitleForm/>
    :scene(id) => <SceneForm id={id}/>
    :new_panel(scene) => <NewPanelForm scene={scene}/>
    :panel(id) => <EditPanelForm was={form.series} id={id}/>
    :new_thing(thing) => <ThingForm key={thing.id} original={thing} is_new={true}/>
    :thing(id) => if form.series.thing(id) is some(thing) {
      <ThingForm key={id} original={thing} is_new={false}/>
    }
    :events(panel, thing) => if subject(panel, thing) is some(it) {
      <EventsForm key={(panel, thing)} subject={it}/>
    } else {
      <Vanished/>
    }
    :art(panel, thing) => if subject(panel, thing) is some(it) {
      <ArtForm key={(panel, thing)} subject={it}/>
    } else {
      <Vanished/>
    }
  }
}

view Vanished() {
  task give_up {
    toasts.show("Another tab has deleted what that form was about.", kind: :warning)
    close()
  }
}
