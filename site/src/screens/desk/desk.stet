// One panel in the center, with all that an assistant needs to draw it.
import icons
import router
import ../../address
import ../../continuity
import ../../forms/open_form
import ../../parts/braid { Braid }
import ../../parts/icon_button { IconButton }
import ../../rules/order { Order }
import ../../rules/series { position_in }
import ../../studio
import ./checklist { Checklist }
import ./first_steps { FirstSteps }
import ./stage { Stage }

var chosen_order = Order.story

live route = order.route(continuity.story, @chosen_order)

// Unless the address names a panel, the desk opens at the next one that needs inking.
pub live centered: Size? = match address.panel {
  some(id) => position_in(continuity.story, id)
  none => continuity.reading_route.first_where(at => not continuity.story[at].is_inked())
    else continuity.reading_route.first()
}

fn neighbor(steps: Int) -> Size? { @route.get(try @route.find(try @centered) + steps) }

pub fn step(steps: Int) {
  at = neighbor(steps) else return
  router.step(address.of_panel(continuity.story[at].id))
}

pub fn switch_order() {
  @chosen_order = if @chosen_order == :story { :reading } else { :story }
}

pub view Desk() {
  // The address is given the panel, or inking it would move the desk on to the next.
  task pin_panel {
    run while address.panel is none and @centered is not none

    if @centered is some(at) { router.replace(address.of_panel(continuity.story[at].id)) }
  }

  if @centered is some(at) {
    <main class="desk">
      <div class="board">
        <Heading at={at}/>
        <Stage at={at} by={@chosen_order}/>
        <Braid picked={Set<Size>.of([at])}/>
      </div>
      <Checklist at={at}/>
    </main>
  } else if continuity.story.is_empty() {
    <FirstSteps/>
  } else {
    <main class="screen">
      <div class="empty">
        <h1>"That panel isn't in this series"</h1>
        <a class="button" href={address.of_screen(:pages)}>"See the pages"</a>
      </div>
    </main>
  }
}

view Heading(at: Size) {
  panel = continuity.story.get(at) else return
  scene = studio.series.scene_of(panel.id) else return

  <header>
    <hgroup>
      <h1>{panel.place.long()}</h1>
      <p>
        if continuity.flashbacks.has(at) { <span class="badge flashback">"Flashback"</span> }
        <span class="scene">{scene.heading()}</span>
      </p>
    </hgroup>
    <div class="row">
      <IconButton
        icon={icons.pencil}
        label="Edit panel"
        on.click={open_form.open(:panel(panel.id))}
      />
      <IconButton
        icon={icons.plus}
        label="Add a panel to this scene"
        on.click={open_form.open(:new_panel(scene.id))}
      />
      <div class="segmented" role="group" aria-label="Follow things in">
        for choice in Order.all {
          <button aria-pressed={choice == @chosen_order} on.click={@chosen_order = choice}>
            {choice.label}
          </button>
        }
      </div>
      <IconButton
        icon={icons.arrow_left}
        label="Previous panel"
        disabled={neighbor(-1) is none}
        on.click={step(-1)}
      />
      <IconButton
        icon={icons.arrow_right}
        label="Next panel"
        disabled={neighbor(1) is none}
        on.click={step(1)}
      />
    </div>
  </header>
}
