// What the rules work out from the open series, for every screen to share. A panel is known here by
// its position in `story`.
import ./rules/contradictions { in_story }
import ./rules/order
import ./studio

pub live story = studio.series.story()
pub live reading_route = order.route(@story, :reading)
pub live flashbacks = order.flashbacks(@story)
pub live contradictions = in_story(@story, studio.series.things)
pub live flagged = Set.of(@contradictions.map(found => found.at))
