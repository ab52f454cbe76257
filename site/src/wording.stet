// Looks and their differences, in words.
import ./rules/series { Detail, Id, Look, Series, Thing }

pub fn name_of(series: Series, id: Id?) -> Text {
  series.thing(id else return "nobody")?.name else "nobody"
}

pub fn state_name(detail: Detail, state: Str) -> Text { detail.state(state)?.name else "unknown" }

// What `look` has that `other` doesn't, as in "Left sleeve torn" or "Held by Mio".
pub fn differences(series: Series, thing: Thing, look: Look, other: Look) -> List<Text> {
  var phrases = List<Text>()
  for index, detail in thing.details {
    state = look.states[index]
    if state != other.states[index] { phrases.push("{detail.name} {state_name(detail, state)}") }
  }

  if look.holder != other.holder { phrases.push("Held by {name_of(series, look.holder)}") }
  phrases
}
