import ./art_edits { ink }
import ./looks { look_at }
import ./tales { drawn_states, two_scenes }

test "recording a change leaves the art, and a refused one adds no state" {
  var tale = two_scenes(), events = Events {}
  ink(edit tale, "p2")
  inked = copy tale
  events.states["sleeve"] = State { id: "soaked", name: "soaked" }
  expect record_events(edit tale, "deleted", "ren", events) fails Refusal.missing
  expect tale == inked
  record_events(edit tale, "p2", "ren", events)
  expect look_at(tale.story(), 2, tale.things[0]).states == ["soaked", "clear"]
  expect drawn_states(tale, 2, "ren") == ["torn", "clear"]
}
