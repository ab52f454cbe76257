// All that a script would change, in words.
import ../../rules/contradictions { Contradiction }
import ../../rules/script/proposal { Proposal }
import ../../rules/script/summary {
  PanelChange, SceneChange, Sited, Summary, events_beyond, summarize,
}
import ../../rules/series { Panel, Series }
import ../../wording

// `was` is what it takes the place of.
data Line { label: Text, text: Text, was: Text = "" }
data Item { title: Text, tag: Text = "", lines: List<Line> = [] }

pub view Preview(proposal: Proposal) {
  live told = summarize(proposal)
  live dropped = @told.panels.filter_map(it => dropped_item(proposal.before, it))

  if @told == Summary {} { <p class="empty">"Nothing would change."</p> }
  <Part
    class="appearing"
    title="Contradictions that would appear"
    items={flag_items(proposal.after, @told.appearing)}
  />
  <Part
    class="going"
    title="Contradictions that would go"
    items={flag_items(proposal.before, @told.going)}
  />
  <Part class="dropped" title="Dropped from the story" items={@dropped}/>
  <Part
    class="states"
    title="New states"
    items={@told.states.map(it => Item { title: "{it.thing}: {it.detail} “{it.state}”" })}
  />
  <Part
    class="scenes"
    title="Scenes"
    items={@told.scenes.map(it => scene_item(proposal.after, it))}
  />
  <Part class="panels" title="Panels" items={@told.panels.map(it => panel_item(proposal, it))}/>
}

view Part(title: Str, items: [Item], ...section) {
  if items.is_empty() { return }

  <section ...>
    <h2 class="rubric">"{title} · {items.size.with_commas()}"</h2>
    <ul>
      for index, item in items key index {
        <li>
          <p>
            <b>{item.title}</b>
            if not item.tag.is_empty() { " " <span class="badge">{item.tag}</span> }
          </p>
          for at, line in item.lines key at {
            <p class="line">
              <span class="muted">"{line.label}: "</span>
              if not line.was.is_empty() { <del>{line.was}</del> " " }
              {line.text}
            </p>
          }
        </li>
      }
    </ul>
  </section>
}

fn flag_items(series: Series, listed: [Contradiction]) -> List<Item> {
  story = series.story()
  listed.map(found => {
    thing = series.thing(found.thing) else panic("a contradiction is about one of the things")
    text = wording.explanation(series, story, thing, found.problem)
    Item {
      title: "{story[found.at].place.short()} · {thing.name}",
      lines: [Line { label: wording.headline(found.problem), text }],
    }
  })
}

fn dropped_item(series: Series, change: PanelChange) -> Item? {
  was = (try change.was).panel
  lines = event_lines("Drops", series, events_beyond(was, change.now.panel))
  if lines.is_empty() { none } else { Item { title: panel_title(change), lines } }
}

fn event_lines(label: Str, series: Series, panel: Panel) -> List<Line> {
  wording.events(series, panel, names_giver: true).map(text => Line { label, text })
}

// There's no line if they're the same.
fn compared(label: Str, was: Str, now: Str) -> List<Line> {
  if was == now { return [] }
  [Line { label, was, text: if now.is_empty() { "(nothing)" } else { now } }]
}

fn scene_item(series: Series, change: SceneChange) -> Item {
  scene = series.scenes[change.at]
  var lines = compared("When", change.old_time else "", scene.time)
  if change.is_moved or change.old_time is none {
    next: Text? = series.scenes.get(change.at + 1)?.title
    text = if next is some(title) { "just before “{title}”" } else { "last in the story" }
    lines.push(Line { label: "Happens", text })
  }

  Item { title: scene.title, tag: if change.old_time is none { "New" } else { "Altered" }, lines }
}

fn panel_title(change: PanelChange) -> Text {
  place = change.now.panel.place
  was = change.was?.panel.place else place
  if was == place { place.short() } else { "{place.short()}, which was {was.short()}" }
}

fn panel_item(proposal: Proposal, change: PanelChange) -> Item {
  (series, now) = (proposal.after, change.now.panel)
  was = change.was?.panel else Panel { id: now.id, place: now.place }
  var lines = compared("What happens", was.caption, now.caption)
  if change.was?.scene != change.now.scene {
    lines.push(Line {
      label: "Scene",
      was: if change.was is some(it) { scene_title(series, it) } else { "" },
      text: "{scene_title(series, change.now)}, {moment(change.now)}",
    })
  }

  lines += compared("With", cast_names(series, was), cast_names(series, now))
  lines += compared("Says", was.dialogue, now.dialogue)
  lines += event_lines("Records", series, events_beyond(now, was))
  lines += event_lines("Drops", series, events_beyond(was, now))
  Item {
    title: panel_title(change),
    tag: if change.was is none { "New" } else { "Altered" },
    lines,
  }
}

fn scene_title(series: Series, sited: Sited) -> Text {
  series.scene(sited.scene)?.title else panic("a script deletes no scene")
}

fn moment(sited: Sited) -> Text {
  "straight after {(sited.follows else return "first").short()}"
}

fn cast_names(series: Series, panel: Panel) -> Text {
  panel.cast.map(id => wording.name_of(series, id)).join(", ")
}
