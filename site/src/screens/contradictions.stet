// Everything that can't be true, in the order that it's printed.
import icons { Icon }
import ../art/portrait { Portrait }
import ../continuity
import ../forms/open_form
import ../parts/frame { Thumbnail }
import ../parts/redrawn_button { RedrawnButton }
import ../rules/contradictions { Contradiction }
import ../studio
import ../wording

pub view Contradictions() {
  live listed = continuity.contradictions.sorted_by(found => continuity.story[found.at].place)

  <main class="screen">
    <header>
      <hgroup>
        <h1>"Contradictions"</h1>
        <p>"Where the art disagrees with the story, or the story with itself."</p>
      </hgroup>
    </header>
    if @listed.is_empty() {
      <div class="empty">
        <Icon name={icons.badge_check}/>
        <h2>"Nothing to fix"</h2>
        <p>"All that's been recorded agrees."</p>
      </div>
    }
    <ol>
      for index, found in @listed key index { <Entry found={found}/> }
    </ol>
  </main>
}

view Entry(found: Contradiction) {
  thing = studio.series.thing(found.thing) else return
  panel = continuity.story.get(found.at) else return

  <li>
    <Thumbnail at={found.at}/>
    <div class="words">
      <p class="rubric">"{panel.place.long()} · {thing.name}"</p>
      <h2>{wording.headline(found.problem)}</h2>
      <p class="explanation">
        {wording.explanation(studio.series, continuity.story, thing, found.problem)}
      </p>
      <p class="muted">{wording.advice(found.problem)}</p>
      match found.problem {
        :misdrawn(_, _) | :left_out | :left_over => <RedrawnButton found={found}/>
        :gone(_) => <button on.click={open_form.open(:panel(panel.id))}>"Edit the panel"</button>
        else => <button on.click={open_form.open(:events(panel.id, thing.id))}>
          "Edit the change"
        </button>
      }
    </div>
    if found.problem is :misdrawn(drawn, due) and drawn.states != due.states {
      <div class="pair">
        <figure><Portrait thing={thing} look={drawn}/><figcaption>"As inked"</figcaption></figure>
        <figure><Portrait thing={thing} look={due}/><figcaption>"Should be"</figcaption></figure>
      </div>
    }
  </li>
}
