// The drawing checklist for the centered panel.
import ../../studio
import ./thing_card { ThingCard }

pub view Checklist(at: Size) {
  panel = studio.story.get(at) else return

  <aside aria-labelledby="checklist">
    <header><h2 id="checklist">"Drawing checklist"</h2></header>
    for thing in studio.series.cast_of(panel) { <ThingCard at={at} thing={thing}/> }
  </aside>
}
