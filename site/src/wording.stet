// Looks and their differences, in words.
import ./rules/series { Detail, Fact, Id, Look, Panel, Series, Thing }

pub fn name_of(series: Series, id: Id?) -> Text {
  series.thing(id else return "nobody")?.name else "nobody"
}

pub fn state_name(detail: Detail, state: Str) -> Text { detail.state(state)?.name else "unknown" }

// What `look` has that `other` doesn't, as in "Left sleeve torn" or "Held by Mio".
pub fn differences(series: Series, thing: Thing, look: Look, other: Look) -> List<Text> {
  var phrases = List<Text>()
  for index, detail in thing.details {
    state = look.states[index]
    if state != other.states[index] { phrases.push("{detail.name} {state_name(detail, state)}") }
  }

  if look.holder != other.holder { phrases.push("Held by {name_of(series, look.holder)}") }
  phrases
}

// A line of the checklist, in two parts, as in "Left sleeve" and "torn".
pub fn fact(series: Series, thing: Thing, line: Fact) -> (Text, Text) {
  match line {
    :holder(_, holder) => ("Held by", name_of(series, holder))
    :state(id, state) => {
      detail = thing.detail(id) else return ("Unknown", "")
      (detail.name, state_name(detail, state))
    }
  }
}

// What a line of the checklist turns into in a panel that changes it, as in "torn".
pub fn outcome(series: Series, thing: Thing, line: Fact, panel: Panel) -> Text {
  match line {
    :state(id, _) => fact(series, thing, :state(id, panel.changes[id])).1
    :holder(prop, _) => {
      taker = panel.handovers[prop].to else return "put down"
      "held by {name_of(series, taker)}"
    }
  }
}
