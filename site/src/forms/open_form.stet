// Which form is open, if any.
import ../rules/series { Id }
import ./panel_form { EditPanelForm, NewPanelForm }
import ./scene_form { SceneForm }

// A form that has no id is for something new.
pub type Request = scene(Id?) | new_panel(scene: Id) | panel(Id)

var request: Request? = none

pub fn open(take wanted: Request) { @request = wanted }

pub fn close() { @request = none }

pub view OpenForm() {
  match @request {
    none => {}
    some(:scene(id)) => <SceneForm id={id}/>
    some(:new_panel(scene)) => <NewPanelForm scene={scene}/>
    some(:panel(id)) => <EditPanelForm id={id}/>
  }
}
