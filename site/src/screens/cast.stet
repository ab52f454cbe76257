// Every character, prop and room.
import icons { Icon }
import ../address
import ../art/portrait { Portrait }
import ../continuity
import ../forms/open_form
import ../forms/thing_form
import ../rules/looks
import ../rules/series { Kind, Thing }
import ../studio

pub view Cast() {
  <main class="screen">
    <header>
      <hgroup>
        <h1>"Cast"</h1>
        <p>"Everything that's tracked, as it looks when the story ends."</p>
      </hgroup>
    </header>
    for kind in Kind.all {
      <section aria-label={kind.plural}>
        <h2 class="rubric">{kind.plural}</h2>
        <ul class="tiles">
          for thing in studio.series.things if thing.kind == kind { <Tile thing={thing}/> }
          <li>
            <button class="plain add" on.click={open_form.open(:new_thing(thing_form.blank(kind)))}>
              <Icon name={icons.plus}/>
              "New {kind.name}"
            </button>
          </li>
        </ul>
      </section>
    }
  </main>
}

view Tile(thing: Thing) {
  live appearances = continuity.story.count(panel => panel.cast.has(thing.id))

  <li>
    <a href={address.of_thing(thing.id)}>
      <Portrait thing={thing} look={looks.look_after(continuity.story, thing)}/>
      <strong>{thing.name}</strong>
      <small class="muted">{@appearances.with_noun("panel", "panels")}</small>
    </a>
  </li>
}
