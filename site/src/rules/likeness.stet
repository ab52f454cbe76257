// How a thing in another panel compares with the one that's being drawn, for the link between them.
import ./contradictions { is_real }
import ./looks { has_ended, look_at }
import ./series { Look, Panel, Thing }

pub type Likeness = same | differs(there: Look, here: Look) | misdrawn | left_out

pub fn likeness(story: [Panel], there: Size, here: Size, thing: Thing) -> Likeness {
  require there < story.size and here < story.size
  spec due = look_at(story, there, thing)
  spec needed = look_at(story, here, thing)

  // Whoever follows a link that says "the same" finds the look that they need, or no art yet.
  claim if result == :same and story[there].inked is some(art) { art.get(thing.id) == needed }

  // Nor do they find it dead or destroyed when it isn't here, or the reverse.
  claim if result == :same {
    has_ended(story, there, thing.id) == has_ended(story, here, thing.id)
  }

  // A link says that the art is wrong just when it's flagged, and otherwise goes by the story.
  claim (result == :left_out) == is_real(story, there, thing, :left_out)
  claim (result == :misdrawn)
    == (story[there].drawn(thing.id) is some(drawn)
      and is_real(story, there, thing, :misdrawn(drawn, due)))
  claim if result == :same { due == needed }
  claim if result is :differs(then, now) { then == due and now == needed and then != now }

  (then, now) = (look_at(story, there, thing), look_at(story, here, thing))
  if story[there].is_inked() {
    drawn = story[there].drawn(thing.id) else return :left_out
    if drawn != then { return :misdrawn }
  }

  if then == now { :same } else { :differs(then, now) }
}
