import ../rules/contradictions
import ../rules/soundness

expect soundness.is_sound(series())

test "the sample has just the three mistakes that were put in it" {
  (story, things) = (series().story(), series().things)
  found = contradictions.in_story(story, things).map(it => "{story[it.at].id} {it.thing}")
  expect found == ["1.4.3 ren", "2.3.3 lantern", "2.4.3 iwao"]
}
