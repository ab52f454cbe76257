// The centered panel, with a thread from each thing in it to its previous and next appearance.
import ../../continuity
import ../../parts/frame { Frame, Thumbnail }
import ../../parts/hue { hue_of }
import ../../rules/likeness { likeness }
import ../../rules/order { Order }
import ../../rules/series { Thing }
import ../../studio
import ../../wording
import ./scan { ScanButtons }

table Side | heading: Str | nothing: Str {
  before   | "Last seen"  | "First appearance"
  after    | "Next seen"  | "Last appearance"
}

data Link { thing: Thing, to: Size? }

fn links(at: Size, by: Order, side: Side) -> List<Link> {
  studio.series.cast_of(continuity.story[at]).map(thing => {
    to = match side {
      :before => order.previous_appearance(continuity.story, by, at, thing.id)
      :after => order.next_appearance(continuity.story, by, at, thing.id)
    }

    Link { thing, to }
  })
}

pub view Stage(at: Size, by: Order) {
  panel = continuity.story.get(at) else return

  <div class="stage">
    <figure>
      <Frame at={at}/>
      <figcaption>
        <p class="caption">{panel.caption}</p><ScanButtons key={panel.id} panel={panel}/>
      </figcaption>
    </figure>
    for side in Side.all {
      found = links(at, by, side)
      <section class="side {side.name}" aria-label={side.heading}>
        <h2 class="rubric">{side.heading}</h2>
        <ul>
          for link in found key link.thing.id { <Appearance at={at} link={link} side={side}/> }
        </ul>
        <Threads found={found}/>
      </section>
    }
  </div>
}

view Appearance(at: Size, link: Link, side: Side) {
  <li style.--hue={hue_of(link.thing.id)} data-thing={link.thing.id}>
    if link.to is some(other) { <Thumbnail at={other}/> } else { <span class="blank"></span> }
    <div>
      <strong>{link.thing.name}</strong>
      <small>
        if link.to is some(other) { {comparison(link.thing, other, at)} } else { {side.nothing} }
      </small>
    </div>
  </li>
}

// How the thing is there, where that's different from here.
fn comparison(thing: Thing, there: Size, here: Size) -> Text {
  match likeness(continuity.story, there, here, thing) {
    :same => "Same as here"
    :differs(then, now, life) => {
      var phrases = wording.differences(studio.series, thing, then, now)
      if life is some(it) { phrases.push(wording.life(thing.kind, it)) }
      phrases.join(" · ")
    }
    :misdrawn => "Inked wrongly"
    :left_out => "Missing from the art"
  }
}

// Each row is 100 units tall. The style sheet mirrors the threads on the right.
view Threads(found: [Link]) {
  middle = found.size * 50

  <svg viewBox="0 0 100 {max(found.size, 1) * 100}" preserveAspectRatio="none" aria-hidden="true">
    for row, link in found if link.to is not none key link.thing.id {
      outer = row * 100 + 50
      inner = middle + (outer - middle) / max(found.size, 3)
      <path style.--hue={hue_of(link.thing.id)} d="M0 {outer}C55 {outer} 45 {inner} 100 {inner}"/>
    }
  </svg>
}
