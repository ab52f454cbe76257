// The scenes and their panels in story order, which is set by moving them.
import icons { Icon }
import extra/sortable
import ../continuity
import ../forms/open_form
import ../parts/frame { Thumbnail }
import ../parts/icon_button { IconButton }
import ../rules/panel_edits
import ../rules/scene_edits
import ../rules/series { Id, Panel, Scene }
import ../studio
import ../wording

data Card { id: Id, name: Text, at: Size }

live lists = cards_by_scene()

fn cards_by_scene() -> List<List<Card>> {
  var positions = Map<Id, Size>()
  for at, panel in continuity.story { positions[panel.id] = at }
  studio.series.scenes.map(scene => {
    scene.panels.map(panel => Card {
      id: panel.id,
      name: panel.place.short(),
      at: positions[panel.id],
    })
  })
}

fn move_panel(move: sortable.Move<Id>) {
  scene = copy studio.series.scenes[move.to.list].id
  studio.change(series => panel_edits.move_panel(edit series, move.id, scene, move.before))
}

fn shift(scene: Str, is_earlier: Bool) {
  studio.change(series => scene_edits.shift_scene(edit series, scene, is_earlier))
}

pub view Story() {
  live board = sortable.board(
    @lists,
    card => card.id,
    card => card.name,
    flow: :across,
    on.move: move_panel(value),
  )

  <main class="screen">
    <header>
      <hgroup>
        <h1>"Story"</h1>
        <p>
          "What happens, from first to last. Drag a panel to another moment, and every look follows."
        </p>
      </hgroup>
      <button class="primary" on.click={open_form.open(:scene(none))}>
        <Icon name={icons.plus}/>"New scene"
      </button>
    </header>
    if studio.series.scenes.is_empty() { <p class="empty">"There are no scenes yet."</p> }
    <ol class="scenes">
      for index, scene in studio.series.scenes {
        <li class="scene" data-scene={scene.id}>
          <SceneHeading scene={scene} index={index}/>
          <sortable.Column class="cards" board={@board} index={index} label={scene.title}>
            view row(card) { <PanelCard at={card.at}/> }
          </sortable.Column>
        </li>
      }
    </ol>
  </main>
}

view SceneHeading(scene: Scene, index: Size) {
  <header>
    <p class="rubric">{scene.time}</p>
    <h2>{scene.title}</h2>
    <div class="row">
      <IconButton
        icon={icons.arrow_up}
        label="Move “{scene.title}” earlier"
        disabled={index == 0}
        on.click={shift(scene.id, true)}
      />
      <IconButton
        icon={icons.arrow_down}
        label="Move “{scene.title}” later"
        disabled={index + 1 == studio.series.scenes.size}
        on.click={shift(scene.id, false)}
      />
      <IconButton
        icon={icons.pencil}
        label="Edit “{scene.title}”"
        on.click={open_form.open(:scene(scene.id))}
      />
      <IconButton
        icon={icons.plus}
        label="Add a panel to “{scene.title}”"
        on.click={open_form.open(:new_panel(scene.id))}
      />
    </div>
  </header>
}

view PanelCard(at: Size) {
  panel = continuity.story.get(at) else return

  <div class="card-body">
    <Thumbnail at={at}/>
    <div class="events">
      for index, change in wording.events(studio.series, panel) key index {
        <small>{change}</small>
      }
    </div>
  </div>
}
