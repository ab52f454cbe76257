// One thing's part of the checklist: how it looks, and where to copy it from.
import icons { Icon }
import ../../address
import ../../art/portrait { Portrait }
import ../../continuity
import ../../forms/open_form
import ../../parts/frame { PanelLink, Thumbnail }
import ../../parts/hue { hue_of }
import ../../parts/icon_button { IconButton }
import ../../parts/redrawn_button { RedrawnButton }
import ../../rules/art_edits
import ../../rules/checklist { Item, items }
import ../../rules/contradictions { Contradiction, Problem }
import ../../rules/looks { look_at, out_of_shot }
import ../../rules/references { references }
import ../../rules/series { Fact, Panel, Thing }
import ../../studio
import ../../wording

const most_references = 4

pub view ThingCard(at: Size, thing: Thing) {
  panel = continuity.story.get(at) else return
  unseen = out_of_shot(continuity.story, at, studio.series.things, thing.id)

  <article style.--hue={hue_of(thing.id)} data-card={thing.id} aria-label={thing.name}>
    <div class="side">
      <Portrait thing={thing} look={look_at(continuity.story, at, thing)}/>
      <button
        class="small"
        aria-label="Change {thing.name} here"
        on.click={open_form.open(:events(panel.id, thing.id))}
      >
        "Change"
      </button>
      if panel.is_inked() {
        <button
          class="small"
          aria-label="How {thing.name} was inked"
          on.click={open_form.open(:art(panel.id, thing.id))}
        >
          "As inked"
        </button>
      }
    </div>
    <div class="facts">
      <div class="title">
        <h3><a href={address.of_thing(thing.id)}>{thing.name}</a></h3>
        if panel.is_inked() { <Star panel={panel} thing={thing}/> }
      </div>
      if panel.exits.has(thing.id) {
        <p><span class="badge warning">"{wording.exit(thing)} here"</span></p>
      }
      if not thing.notes.is_empty() { <p class="notes">{thing.notes}</p> }
      for index, found in continuity.contradictions
          if found.at == at and found.thing == thing.id
          key index {
        <Flag thing={thing} problem={found.problem}/>
      }
      <ul>
        for index, item in items(continuity.story, at, thing) key index {
          <Line at={at} thing={thing} item={item}/>
        }
      </ul>
      if not unseen.is_empty() {
        <p class="notes carried">
          "Also has, out of shot: {unseen.map(prop => prop.name).join(", ")}"
        </p>
      }
      <References at={at} thing={thing}/>
    </div>
  </article>
}

// A thing that has been taken off the list has nothing to tick, but has yet to be painted out.
pub view LeftoverCard(found: Contradiction) {
  thing = studio.series.thing(found.thing) else return
  drawn = continuity.story.get(found.at)?.drawn(thing.id) else return

  <article style.--hue={hue_of(thing.id)} aria-label={thing.name}>
    <div class="side"><Portrait thing={thing} look={drawn}/></div>
    <div class="facts">
      <h3><a href={address.of_thing(thing.id)}>{thing.name}</a></h3>
      <Flag thing={thing} problem={found.problem}/>
      <div><RedrawnButton found={found}/></div>
    </div>
  </article>
}

fn set_favorite(panel: Str, thing: Str, is_favorite: Bool) {
  studio.change(series => art_edits.set_favorite(edit series, panel, thing, is_favorite))
}

view Star(panel: Panel, thing: Thing) {
  is_favorite = panel.favorites.has(thing.id)

  <IconButton
    icon={icons.star}
    label="Favorite drawing of {thing.name}"
    aria-pressed={is_favorite}
    on.click={set_favorite(panel.id, thing.id, not is_favorite)}
  />
}

view Flag(thing: Thing, problem: Problem) {
  <p class="problem">
    <Icon name={icons.triangle_alert}/>
    <span>
      <b>"{wording.headline(problem)}."</b>
      " {wording.explanation(studio.series, continuity.story, thing, problem)}"
    </span>
  </p>
}

fn tick(panel: Str, fact: Fact, is_ticked: Bool) {
  studio.change(series => art_edits.tick(edit series, panel, fact, is_ticked))
}

view Line(at: Size, thing: Thing, item: Item) {
  (subject, value) = wording.fact(studio.series, thing, item.fact)
  panel = continuity.story.get(at) else return

  <li>
    <label>
      if not panel.is_inked() {
        <input
          type="checkbox"
          checked={panel.ticked.has(item.fact)}
          on.change={tick(panel.id, item.fact, checked)}
        />
      }
      <span class="fact">"{subject} " <strong>{value}</strong></span>
    </label>
    <small class="since">
      match item.since {
        none => "from the start"
        some(when) if when == at => <span class="badge warning">"changes here"</span>
        some(when) => { "since " <PanelLink at={when}/> }
      }
    </small>
    if item.not_yet is some(later) {
      outcome = wording.outcome(studio.series, thing, item.fact, continuity.story[..later + 1])
      <p class="not-yet">
        <Icon name={icons.history}/>
        <span>
          <b>"Not {outcome} yet."</b>
          " The reader saw that in " <PanelLink at={later}/> ", but it happens later."
        </span>
      </p>
    }
  </li>
}

view References(at: Size, thing: Thing) {
  var shows_all = false
  live found = references(continuity.story, at, thing)

  <div class="references">
    if @found.is_empty() {
      <p class="notes">"No reference: no other inked panel matches exactly."</p>
    } else {
      <h4 class="rubric">"Copy from"</h4>
      <div>
        for rank, other in @found if @shows_all or rank < most_references key other {
          <Thumbnail at={other} is_favorite={continuity.story[other].favorites.has(thing.id)}/>
        }
      </div>
      if @found.size > most_references {
        <button class="link" on.click={@shows_all = not @shows_all}>
          if @shows_all { "Show fewer" } else { "Show all {@found.size}" }
        </button>
      }
    }
  </div>
}
