// The series that's open.
import ./rules/contradictions { in_story }
import ./rules/order
import ./sample/sample

pub live series = sample.series()
pub live story = @series.story()
pub live reading_route = order.route(@story, :reading)
pub live flashbacks = order.flashbacks(@story)
pub live contradictions = in_story(@story, @series.things)
pub live flagged = Set.of(@contradictions.map(found => found.at))
