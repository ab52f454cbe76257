// How a thing in another panel compares with the one that's being drawn, for the link between them.
import ./contradictions { is_real }
import ./looks { Life, has_ended, life_at, look_at }
import ./series { Look, Panel, Thing }

// `life` is how the thing is there, if its end comes between the two panels.
pub type Likeness = same | differs(there: Look, here: Look, life: Life?) | misdrawn | left_out

pub fn likeness(story: [Panel], there: Size, here: Size, thing: Thing) -> Likeness {
  require there < story.size and here < story.size
  spec due = look_at(story, there, thing)
  spec needed = look_at(story, here, thing)
  spec is_across = has_ended(story, there, thing.id) != has_ended(story, here, thing.id)

  // Whoever follows a link that says "the same" finds the look that they need, or no art yet.
  claim if result == :same and story[there].inked is some(art) { art.get(thing.id) == needed }

  // Nor do they find it dead or destroyed when it isn't here, or the reverse.
  claim if result == :same { not is_across }

  // A link says that the art is wrong just when it's flagged, and otherwise goes by the story.
  claim (result == :left_out) == is_real(story, there, thing, :left_out)
  claim (result == :misdrawn)
    == (story[there].drawn(thing.id) is some(drawn)
      and is_real(story, there, thing, :misdrawn(drawn, due)))
  claim if result == :same { due == needed }
  claim if result is :differs(then, now, life) {
    then == due
      and now == needed
      and (then != now or is_across)
      and (life is not none) == is_across
      and (life == :ended) == (is_across and has_ended(story, there, thing.id))
  }

  (then, now) = (look_at(story, there, thing), look_at(story, here, thing))
  if story[there].is_inked() {
    drawn = story[there].drawn(thing.id) else return :left_out
    if drawn != then { return :misdrawn }
  }

  life = life_at(story, there, thing.id)
  if life != life_at(story, here, thing.id) { return :differs(then, now, life) }
  if then == now { :same } else { :differs(then, now, none) }
}
