// What the desk shows until the series has a panel.
import ../../forms/open_form
import ../../forms/thing_form
import ../../rules/series { Kind }
import ../../studio

pub view FirstSteps() {
  live scene: Text? = studio.series.scenes.last()?.id

  <main class="screen">
    <hgroup>
      <h1>"A blank page"</h1>
      <p>"The desk opens as soon as there's a panel to center."</p>
    </hgroup>
    <ol>
      <li>
        <h2>"Who and what is in it?"</h2>
        <p>"Give each the details that can change, such as a sleeve or a blade."</p>
        <p class="muted">{studio.series.things.map(thing => thing.name).join(", ")}</p>
        <div class="row">
          for kind in Kind.all {
            <button on.click={open_form.open(:new_thing(thing_form.blank(kind)))}>
              "New {kind.name}"
            </button>
          }
        </div>
      </li>
      <li>
        <h2>"When does it happen?"</h2>
        <p>"Scenes are kept in story order, however the pages tell them."</p>
        <p class="muted">{studio.series.scenes.map(it => it.title).join(", ")}</p>
        <button on.click={open_form.open(:scene(none))}>"New scene"</button>
      </li>
      <li>
        <h2>"What do we see?"</h2>
        <p>"A panel belongs to a scene, and has a place on a page."</p>
        <button
          class="primary"
          disabled={@scene is none}
          on.click={open_form.open(:new_panel(@scene else return))}
        >
          "New panel"
        </button>
      </li>
    </ol>
  </main>
}
