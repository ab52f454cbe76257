// The keyboard's shortcuts, and the palette that finds any panel or thing.
import router
import widgets/shortcuts { Command }
import ./address
import ./continuity
import ./rules/series { Id }
import ./screens/desk/desk
import ./studio
import ./undoing

type Action = search | undo | redo | step(Int) | switch_order | panel(Id) | thing(Id)

var listener = shortcuts.Listener()
var is_searching = false

live with_keys: List<Command<Action>> = @at_the_desk + [
  Command { id: Action.undo, label: "Undo", keys: "mod+z" },
  Command { id: Action.redo, label: "Redo", keys: "mod+shift+z" },
  Command { id: Action.search, label: "Search", keys: "/" },
]

live at_the_desk: List<Command<Action>> = if address.screen != :desk {
  []
} else {
  [
    Command { id: Action.step(-1), label: "Previous panel", keys: "left" },
    Command { id: Action.step(1), label: "Next panel", keys: "right" },
    Command { id: Action.switch_order, label: "Switch between the two orders", keys: "o" },
  ]
}

fn destinations() -> List<Command<Action>> {
  things =
    studio.series.things.map(thing => Command { id: Action.thing(thing.id), label: thing.name })
  things + continuity.reading_route.map(at => {
    panel = continuity.story[at]
    Command { id: Action.panel(panel.id), label: "{panel.place.short()} {panel.caption}" }
  })
}

fn run(chosen: Action) {
  match chosen {
    :search => search()
    :undo => undoing.undo()
    :redo => undoing.redo()
    :step(steps) => desk.step(steps)
    :switch_order => desk.switch_order()
    :panel(id) => router.push(address.of_panel(id))
    :thing(id) => router.push(address.of_thing(id))
  }
}

pub fn search() { @is_searching = true }

pub fn press(key: KeyEvent) {
  if @listener.press(key, @with_keys) is some(chosen) { run(chosen) }
}

pub view Search() {
  if @is_searching {
    <shortcuts.Palette
      commands={@with_keys.filter(it => it.id != :search) + destinations()}
      on.run={run(value)}
      on.close={@is_searching = false}
    />
  }
}
