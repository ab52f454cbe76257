// Writes a chapter as the script that would leave it just as it is.
import ../series { Id, Panel, Series, Thing }
import ./names { Directory, one_line }

pub fn chapter_script(series: Series, chapter: Int) -> Text {
  things = Directory(series.things.map(it => it.name))
  scenes = Directory(series.scenes.map(it => it.title))
  var names = Map<Id, Text>(), printed = List<(Size, Panel)>()
  for at, thing in series.things { names[thing.id] = things.spell(at) }
  for at, scene in series.scenes {
    for panel in scene.panels {
      if panel.place.chapter == chapter { printed.push((at, panel)) }
    }
  }

  var blocks = List<Text>(), labeled = Set<Size>(), current: Size? = none
  for (at, panel) in printed.sorted_by(it => it.1.place) {
    if current != at {
      // A label is only written once, or its copy would undo an edit of it.
      time = if labeled.add(at) { line("When", series.scenes[at].time) } else { "" }
      blocks.push("Scene: {scenes.spell_last(at)}\n{time}")
      current = at
    }

    blocks.push(panel_lines(series, panel, names))
  }

  blocks.join("\n")
}

fn line(keyword: Str, words: Str) -> Text {
  text = one_line(words)
  if text.is_empty() { "" } else { "{keyword}: {text}\n" }
}

fn panel_lines(series: Series, panel: Panel, names: Map<Id, Text>) -> Text {
  place = panel.place.short()
  var text = one_line("{place} {one_line(panel.caption)}") + "\n"
  text += line("Was", place)
  text += line("With", panel.cast.map(id => names[id]).join(", "))
  text += line("Says", panel.dialogue)
  for thing in series.cast_of(panel) {
    for event in events(panel, thing, names) { text += "- {names[thing.id]}: {event}\n" }
  }

  text
}

fn events(panel: Panel, thing: Thing, names: Map<Id, Text>) -> List<Text> {
  var written = List<Text>()
  for index, detail in thing.details {
    id = panel.changes.get(detail.id) else continue
    at = detail.states.find_where(it => it.id == id) else panic("the series hangs together")
    (details, states) =
      (Directory(thing.details.map(it => it.name)), Directory(detail.states.map(it => it.name)))
    written.push("{details.spell(index)} = {states.spell_last(at)}")
  }

  // The giver is always named, since the one that's recorded may not be who has the prop.
  if panel.handovers.get(thing.id) is some(handover) {
    written.push("from {holder(handover.from, names)} to {holder(handover.to, names)}")
  }

  if panel.exits.has(thing.id) {
    written.push(if thing.kind == :character { "dies" } else { "destroyed" })
  }

  written
}

fn holder(id: Id?, names: Map<Id, Text>) -> Text { names[id else return "nobody"] }
