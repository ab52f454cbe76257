// One thing's whole history, as a model sheet for each of its looks.
import icons { Icon }
import ../art/portrait { Portrait }
import ../continuity
import ../forms/open_form
import ../parts/braid { Braid }
import ../parts/frame { Thumbnail }
import ../parts/hue { hue_of }
import ../rules/checklist
import ../rules/history { Era }
import ../rules/series { Thing }
import ../studio
import ../wording

pub view ThingSheet(thing: Thing) {
  live eras = history.eras(continuity.story, thing)

  <main class="screen" style.--hue={hue_of(thing.id)}>
    <header>
      <hgroup>
        <p class="rubric">{thing.kind.label}</p>
        <h1>{thing.name}</h1>
        <p>{thing.notes}</p>
      </hgroup>
      <button on.click={open_form.open(:thing(thing.id))}><Icon name={icons.pencil}/>"Edit"</button>
    </header>
    if @eras.is_empty() {
      <p class="empty">"{thing.name} isn't in any panel yet."</p>
    } else {
      <ol>
        for index, era in @eras key index { <EraCard thing={thing} era={era}/> }
      </ol>
      <Braid picked={Set.of(@eras.flat_map(era => era.panels))}/>
    }
  </main>
}

view EraCard(thing: Thing, era: Era) {
  first = era.panels[0]

  <li class="era">
    <Portrait thing={thing} look={era.look}/>
    <h2 class="rubric">
      "From {studio.series.scene_of(continuity.story[first].id)?.title else ""}"
    </h2>
    if era.life == :ended {
      <p><span class="badge warning">{wording.life(thing.kind, era.life)}</span></p>
    }
    <div>
      for index, item in checklist.items(continuity.story, first, thing) key index {
        (subject, value) = wording.fact(studio.series, thing, item.fact)
        <p class="fact" class.new={item.since == first}>"{subject} " <strong>{value}</strong></p>
      }
    </div>
    <div class="panels">
      for at in era.panels {
        <Thumbnail at={at} is_favorite={continuity.story[at].favorites.has(thing.id)}/>
      }
    </div>
  </li>
}
