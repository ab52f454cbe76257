// Renames the series.
import unicode
import ../studio
import ./form { Form }
import ./open_form

pub view TitleForm() {
  var title = studio.series.title
  var problem: Text? = none

  fn save() {
    name = unicode.trim(@title)
    @problem = if name.is_empty() {
      "Give the series a title."
    } else {
      open_form.submit(series => series.title = name)
    }
  }

  <Form title="Rename the series" problem={@problem} on.save={save()}>
    <label>"Title" <input value={edit @title} autofocus/></label>
  </Form>
}
