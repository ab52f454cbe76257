// Adds, renames or deletes a scene.
import unicode
import widgets/toasts
import ../rules/scene_edits
import ../rules/series { Id, Scene }
import ../studio
import ./form { Form }
import ./open_form

fn saved_scene(id: Id?) -> Scene? { studio.series.scene(try id) }

pub view SceneForm(id: Id?) {
  var title: Text = saved_scene(id)?.title else ""
  var time: Text = saved_scene(id)?.time else ""
  var problem: Text? = none

  fn save() {
    (scene, name, when) = (id else studio.new_id(), unicode.trim(@title), unicode.trim(@time))
    if name.is_empty() {
      @problem = "Give the scene a title."
      return
    }

    @problem = open_form.submit(series => scene_edits.put_scene(edit series, scene, name, when))
  }

  <Form
    title={if id is none { "New scene" } else { "Edit scene" }}
    problem={@problem}
    on.save={save()}
  >
    <label>"Title" <input value={edit @title} autofocus/></label>
    <label>"When it happens" <input value={edit @time} placeholder="Three years ago"/></label>
    <small class="muted">
      "That's only a label. Story time comes from the order of the scenes."
    </small>
    view extra() {
      if saved_scene(id) is some(scene) {
        <button type="button" class="danger" on.click={delete(scene)}>"Delete scene"</button>
      }
    }
  </Form>
}

fn delete(take scene: Scene) {
  studio.change(series => scene_edits.remove_scene(edit series, scene.id))
  toasts.show(
    "Deleted “{scene.title}” and its {scene.panels.size.with_noun("panel", "panels")}. Undo reverses that."
  )
  open_form.close()
}
