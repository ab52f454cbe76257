// The dialog that every form is in.
import widgets/dialog
import ./open_form

// A click outside leaves it open, so that a slip doesn't lose what was typed. `extra` is for a
// button such as Delete.
pub view Form(title: Str, problem: Str?, on.save, children: view(), extra: view()) {
  <dialog.AlertDialog role="dialog" class="form" aria-label={title} on.close={open_form.close()}>
    <form on.submit={on.save()}>
      <h2>{title}</h2>
      children()
      if problem is some(message) { <p class="alert danger" role="alert">{message}</p> }
      <footer>
        <div class="extra">extra()</div>
        <button type="button" on.click={open_form.close()}>"Cancel"</button>
        <button class="primary">"Save"</button>
      </footer>
    </form>
  </dialog.AlertDialog>
}
