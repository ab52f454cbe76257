// The whole series twice over, as it's read and as it happens, with a ribbon between each panel's
// two places. Flashbacks are the ribbons that cross.
import router
import ../address
import ../continuity
import ../studio

// A run of neighboring panels that share a label.
data Stretch { label: Text, size: Int }

fn chapters() -> List<Stretch> {
  var sizes = Map<Int, Int>()
  for at in continuity.reading_route {
    sizes.get_or_insert(continuity.story[at].place.chapter, 0) += 1
  }

  sizes.map((chapter, size) => Stretch { label: "Chapter {chapter}", size })
}

fn scenes() -> List<Stretch> {
  studio.series.scenes.map(scene => Stretch { label: scene.title, size: scene.panels.size })
}

// `picked` has the positions of the panels that stand out.
pub view Braid(picked: Set<Size>) {
  <section class="braid" aria-label="Reading order and story order">
    <header>
      <h2 class="rubric">"As it's read"</h2>
      <small>"Blue panels are still in pencil. Heavier ribbons are flashbacks."</small>
    </header>
    <Labels stretches={chapters()}/>
    <svg
      viewBox="0 0 {max(continuity.story.size, 1) * 10} 100"
      preserveAspectRatio="none"
      aria-hidden="true"
    >
      for step, at in continuity.reading_route key at {
        <Ribbon step={step} at={at} is_picked={picked.has(at)}/>
      }
    </svg>
    <Labels stretches={scenes()}/>
    <h2 class="rubric">"As it happens"</h2>
  </section>
}

view Labels(stretches: [Stretch]) {
  <ol>
    for index, stretch in stretches if stretch.size > 0 key index {
      <li style.flex-grow={stretch.size} title={stretch.label}><span>{stretch.label}</span></li>
    }
  </ol>
}

// Each panel is 10 units wide. The keyboard has the arrow keys instead of clicks.
view Ribbon(step: Size, at: Size, is_picked: Bool) {
  panel = continuity.story.get(at) else return
  (top, bottom) = (step * 10 + 1, at * 10 + 1)
  down = "M{top} 12C{top} 55 {bottom} 45 {bottom} 88"
  up = "h8C{bottom + 8} 45 {top + 8} 55 {top + 8} 12Z"

  <g
    role="presentation"
    on.click={router.push(address.of_panel(panel.id))}
    data-tip="{panel.place.short()} {panel.caption}"
    class.picked={is_picked}
    class.flashback={continuity.flashbacks.has(at)}
    class.pencil={not panel.is_inked()}
  >
    <path d="{down}{up}"/>
    <rect class="read" x={top} width="8" height="12"/>
    <rect class="happens" x={bottom} y="88" width="8" height="12"/>
  </g>
}
