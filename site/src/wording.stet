// Looks and contradictions, in words.
import ./rules/contradictions { Problem }
import ./rules/edits { Refusal }
import ./rules/looks { Life, holder_after, state_after }
import ./rules/series { Detail, Fact, Id, Kind, Look, Panel, Series, Thing }

pub fn name_of(series: Series, id: Id?) -> Text {
  series.thing(id else return "nobody")?.name else "nobody"
}

pub fn state_name(detail: Detail, state: Str) -> Text { detail.state(state)?.name else "unknown" }

// What `look` has that `other` doesn't, as in "Left sleeve torn" or "Held by Mio".
pub fn differences(series: Series, thing: Thing, look: Look, other: Look) -> List<Text> {
  var phrases = List<Text>()
  for index, detail in thing.details {
    state = look.states[index]
    if state != other.states[index] { phrases.push("{detail.name} {state_name(detail, state)}") }
  }

  if look.holder != other.holder or look.deleted_holder != other.deleted_holder {
    phrases.push(held_by(series, look))
  }

  phrases
}

pub fn held_by(series: Series, look: Look) -> Text {
  if look.deleted_holder is some(name) { return "Held by {name} (deleted)" }
  "Held by {name_of(series, look.holder)}"
}

// A line of the checklist, in two parts, as in "Left sleeve" and "torn".
pub fn fact(series: Series, thing: Thing, line: Fact) -> (Text, Text) {
  match line {
    :holder(_, holder) => ("Held by", name_of(series, holder))
    :state(id, state) => {
      detail = thing.detail(id) else return ("Unknown", "")
      (detail.name, state_name(detail, state))
    }
  }
}

// What a line of the checklist has turned into by the end of these panels, as in "torn".
pub fn outcome(series: Series, thing: Thing, line: Fact, past: [Panel]) -> Text {
  match line {
    :state(id, _) => {
      detail = thing.detail(id) else panic("a line is about one of its thing's details")
      state_name(detail, state_after(past, detail))
    }
    :holder(_, _) => {
      taker = holder_after(past, thing) else return "put down"
      "held by {name_of(series, taker)}"
    }
  }
}

// What happens in a panel, as in "Ren: Left sleeve torn".
pub fn events(series: Series, panel: Panel, names_giver: Bool = false) -> List<Text> {
  var lines = List<Text>()
  for thing in series.cast_of(panel) {
    var phrases = thing.details.filter_map(detail => {
      "{detail.name} {state_name(detail, try panel.changes.get(detail.id))}"
    })

    if panel.handovers.get(thing.id) is some(handover) {
      phrases.push(
        if names_giver {
          "From {name_of(series, handover.from)} to {name_of(series, handover.to)}"
        } else if handover.to is none {
          "Put down"
        } else {
          "To {name_of(series, handover.to)}"
        }
      )
    }

    if panel.exits.has(thing.id) { phrases.push(exit(thing)) }
    if not phrases.is_empty() { lines.push("{thing.name}: {phrases.join(" · ")}") }
  }

  lines
}

pub fn exit(thing: Thing) -> Text {
  if thing.kind == :character { "Dies" } else { "Is destroyed" }
}

pub table life(kind: Kind, state: Life) -> Str {
  :character | :before_end => "Alive"
  :character | :ended      => "Dead"
  _          | :before_end => "Not destroyed"
  _          | :ended      => "Destroyed"
}

pub table headline(problem: Problem) -> Str {
  :misdrawn(_, _)    => "Inked differently from the story"
  :left_out          => "Missing from the inked art"
  :left_over         => "Still in the inked art"
  :wrong_giver(_, _) => "Comes from the wrong hands"
  :no_change(_)      => "A change that changes nothing"
  :gone(_)           => "Appears after the end"
  :holder_gone(_, _) => "Held by someone who has died"
}

pub table advice(problem: Problem) -> Str {
  :misdrawn(_, _)    => "Redraw it, or move the panel or the change in story time."
  :left_out          => "Draw it in, or take it out of the panel."
  :left_over         => "Redraw the panel without it, or put it back in the panel."
  :wrong_giver(_, _) => "Correct the handover, or record the one that's missing before it."
  :no_change(_)      => "Remove the change, or check whether it comes too early in the story."
  :gone(_)           => "Take it out of the panel, or move the panel earlier in story time."
  :holder_gone(_, _) => "Record who takes it, or that it's put down."
}

pub fn explanation(series: Series, story: [Panel], thing: Thing, problem: Problem) -> Text {
  match problem {
    :misdrawn(drawn, due) => {
      shown = differences(series, thing, drawn, due).join(", ")
      needed = differences(series, thing, due, drawn).join(", ")
      "The art has “{shown}”, but the story calls for “{needed}”."
    }
    :left_out => "{thing.name} was added to this panel after it was inked."
    :left_over => "{thing.name} was taken out of this panel after it was inked."
    :wrong_giver(giver, holder) => {
      source = if giver is none {
        "being picked up"
      } else {
        "coming from {name_of(series, giver)}"
      }

      "It's recorded as {source}, but {name_of(series, holder)} has it at this point."
    }
    :no_change(id) =>
      "“{thing.detail(id)?.name else id}” is changed to the state that it's already in."
    :gone(since) => ending(thing, story[since])
    :holder_gone(holder, since) => ending(series.thing(holder) else thing, story[since])
  }
}

fn ending(thing: Thing, panel: Panel) -> Text {
  verb = if thing.kind == :character { "died" } else { "was destroyed" }
  "{thing.name} {verb} in {panel.place.short()}, which is earlier in the story."
}

pub fn refusal(reason: Refusal) -> Text {
  match reason {
    :missing => "That couldn't be saved, since something that it needs has been deleted."
    :place_taken(place) => "There's already a panel {place.short()}. Choose another number."
    :changed_elsewhere => "Another tab has changed this meanwhile. Cancel, and open it again."
    :file_opening => "Nothing was changed, since a file is still opening."
    :state_in_use(name, place) => "“{name}” can't be removed, since panel {place.short()} uses it."
  }
}
