// A rough of a panel, put together from what's recorded about it.
import ../rules/series { Panel, Thing }
import ../rules/staging { Effect }
import ./blocking
import ./portrait { Drawing }

// A panel that hasn't been inked is drawn in blue pencil.
pub view Sketch(story: [Panel], at: Size, things: [Thing]) {
  panel = story.get(at) else return
  actors = blocking.actors(story, at, things)

  <svg class="art" class.pencil={not panel.is_inked()} viewBox="0 0 320 240" aria-hidden="true">
    for actor in actors if actor.thing.kind == :room key actor.thing.id {
      <Drawing thing={actor.thing} look={actor.look}/>
    }
    <Weather effect={panel.effect}/>
    for actor in actors if actor.thing.kind != :room key actor.thing.id {
      <g transform="translate({actor.x} {actor.y}) scale({actor.scale})">
        <Drawing thing={actor.thing} look={actor.look}/>
      </g>
    }
  </svg>
}

view Weather(effect: Effect) {
  match effect {
    :calm => {}
    :impact => <path class="speed" d={speed_lines}/>
    :rain => <path class="fine" d={rain}/>
    :night => <rect class="night" width="320" height="240"/>
  }
}

// Thin wedges that point at the middle. The remainders make their lengths look hand-ruled.
const speed_lines = List
  .filled_by(64, index => {
    angle = F64(index) * 0.0982 + F64(index * 7 % 5) * 0.012
    tip = point_at(angle, 105.0 + F64(index * 37 % 50))
    "M{tip}L{point_at(angle - 0.008, 220.0)}L{point_at(angle + 0.008, 220.0)}Z"
  })
  .join("")

const rain =
  List.filled_by(70, index => "M{index * 47 % 340} {index * 89 % 250 - 20}l-7 26").join("")

fn point_at(angle: F64, distance: F64) -> Text {
  "{(160.0 + distance * angle.cos()).to_fixed(1)} {(120.0 + distance * angle.sin()).to_fixed(1)}"
}
