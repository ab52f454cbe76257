// Where each thing stands in a panel's sketch.
import ../rules/looks
import ../rules/series { Look, Panel, Thing }
import ../rules/staging { Shot }

const width = 320.0
const floor = 228.0

pub data Actor { thing: Thing, look: Look, x: F64 = 0.0, y: F64 = 0.0, scale: F64 = 1.0 }

table largest_scale(shot: Shot) -> F64 {
  :wide   => 0.9
  :medium => 1.4
  :close  => 1.75
}

// The panel's cast, from the back to the front. An inked panel is shown as it was drawn, mistakes
// and all, and any other as it should be. What's left over in the art goes first, since only the
// first room is drawn.
pub fn actors(story: [Panel], at: Size, things: [Thing]) -> List<Actor> {
  panel = story[at]
  leftovers = (panel.inked else Map()).keys().filter(id => panel.has_leftover(id))
  cast = (leftovers + panel.cast).filter_map(id => {
    thing = try things.first_where(it => it.id == id)
    look = if panel.is_inked() { try panel.drawn(id) } else { looks.look_at(story, at, thing) }
    Actor { thing, look }
  })

  people = line_up(cast.filter(it => it.thing.kind == :character), panel.shot)
  props = cast.filter(it => it.thing.kind == :prop)
  loose = props.filter(prop => not people.any(person => prop.look.holder == person.thing.id))
  var placed = cast.filter(it => it.thing.kind == :room)
  placed.truncate(1)
  placed.extend(people)
  placed.extend(people.flat_map(person => in_hands(person, props)))
  placed.extend(set_down(loose, is_subject: people.is_empty()))
  placed
}

fn line_up(people: [Actor], shot: Shot) -> List<Actor> {
  room = (width - 50.0) / F64(max(people.size, 1))
  scale = min(largest_scale(shot), room / 88.0)

  // A figure that's too tall for the frame loses its legs, and not its head.
  y = max(floor - 156.0 * scale, 30.0)
  List.filled_by(people.size, index => {
    Actor { ..people[index], x: 25.0 + room * (F64(index) + 0.5) - 50.0 * scale, y, scale }
  })
}

// Props go in alternate hands, and fan outward if there are more than two.
fn in_hands(person: Actor, props: [Actor]) -> List<Actor> {
  held = props.filter(prop => prop.look.holder == person.thing.id)
  List.filled_by(held.size, index => {
    side = if index % 2 == 0 { -1.0 } else { 1.0 }
    hand = 50.0 + side * (32.0 + 14.0 * F64(index / 2))

    // Most props hang from the hand, but these two are long, and are gripped near the bottom.
    (size, top) = if held[index].thing.figure is :sword | :umbrella {
      (0.9, 38.0)
    } else {
      (0.5, 106.0)
    }

    Actor {
      ..held[index],
      x: person.x + (hand - 50.0 * size) * person.scale,
      y: min(person.y + top * person.scale, 238.0 - 92.0 * size * person.scale),
      scale: size * person.scale,
    }
  })
}

// Props that nobody here is holding go on the floor, or in the middle if they have it to
// themselves.
fn set_down(props: [Actor], is_subject: Bool) -> List<Actor> {
  room = width / F64(max(props.size, 1))
  List.filled_by(props.size, index => {
    if is_subject {
      scale = min(1.5, room / 100.0)
      x = room * (F64(index) + 0.5) - 50.0 * scale
      Actor { ..props[index], x, y: 125.0 - 50.0 * scale, scale }
    } else {
      Actor { ..props[index], x: 268.0 - min(room, 46.0) * F64(index), y: floor - 44.0, scale: 0.5 }
    }
  })
}
