// Finds what a script's names stand for. It carries on past a mistake, with a stand-in for whatever
// is missing, so that all of them are found and none is blamed on another line.
import ../series { Detail, Handover, Id, Panel, Place, Series, Thing, added_state }
import ./names { Directory, Name, one_line, quoted }
import ./plan { Draft, Label, Move, Plan }
import ./reading { Change, Entry, Fault, Heading, Mention, Mistake, Script }

// The plan is only fit to be saved if there are no mistakes.
pub data Planned { plan: Plan = Plan {}, mistakes: List<Mistake> = [], passes: List<Pass> = [] }

// A handover, which can only be checked once its giver is known. `recorded` is the one that it
// takes the place of.
pub data Pass { line: Int, panel: Id, prop: Id, recorded: Handover? }

type Planner {
  series: read Series,
  stem: Str,
  things: Directory,
  scenes: Directory,
  scene_ids: List<Id>,
  printed: Map<Place, Panel>,
  // The line that claims each panel, by the place that it had.
  claims: Map<Place, Int> = Map(),
  ids_made: Int = 0,
  made: Planned = Planned {},
}

// The id of everything that's new begins with `stem`.
pub fn plan_script(series: Series, script: Script, stem: Str) -> Planned {
  var planner = Planner {
    series,
    stem,
    things: Directory(series.things.map(it => it.name)),
    scenes: Directory(series.scenes.map(it => it.title)),
    scene_ids: series.scenes.map(it => it.id),
    printed: Map.of(series.story(), it => (it.place, it)),
  }

  scenes = script.headings.map(heading => planner.plan_scene(heading))
  for index, heading in script.headings {
    for before in heading.befores {
      planner.plan_move(scenes[index], before) catch Fault(it) { planner.note(before.line, it.why) }
    }
  }

  var place = Place { chapter: 0, page: 0, number: 0 }
  for entry in script.entries {
    place = entry.place else place
    scene = if entry.heading is some(at) { scenes[at] } else { planner.stand_in_scene() }
    planner.plan_panel(entry, scene, place)
  }

  planner.check_places(script.entries)
  planner.made
}

fn Planner.note(edit self, line: Int, text: Str) { @made.mistakes.push(Mistake { line, text }) }

fn Planner.new_id(edit self) -> Id {
  @ids_made += 1
  "{@stem}-{@ids_made}"
}

// It's none if nothing has the name. `noun` says what the directory lists.
fn look_up(directory: Directory, name: Name, noun: Str) -> Size? {
  match directory.find(name) {
    :found(at) => at
    :unknown => none
    :unclear(count) => fail Fault {
      why: match count {
        0 => "No {noun} is called “{name.text}”."
        1 => "Only one {noun} is called “{name.text}”, so leave out the number."
        else => "{count} {noun}s are called “{name.text}”. Say which, from {quoted(name.text)} #1 to #{count}."
      },
    }
  }
}

// The words that were typed, unless they're just how the old ones are written in a script.
fn reworded(was: Str, typed: Str) -> Text {
  if one_line(was) == typed { was } else { typed }
}

fn Planner.plan_scene(edit self, heading: Heading) -> Id {
  id = @find_or_add_scene(heading.title) catch Fault(it) {
    @note(heading.line, it.why)
    return @stand_in_scene()
  }

  if heading.time is some(time) {
    if @series.scene(id) is some(scene) {
      @made.plan.scenes[id] = Label { title: scene.title, time: reworded(scene.time, time) }
    } else {
      @made.plan.scenes[id].time = time
    }
  }

  id
}

fn Planner.find_or_add_scene(edit self, title: Name) -> Id {
  if look_up(@scenes, title, "scene") is some(at) { return @scene_ids[at] }
  if title.text.is_empty() { fail Fault { why: "Give the scene a title." } }
  id = @new_id()
  @scenes.add(title.text)
  @scene_ids.push(id)
  @made.plan.scenes[id] = Label { title: title.text }
  id
}

fn Planner.stand_in_scene(edit self) -> Id {
  @made.plan.scenes[@stem] = Label { title: "" }
  @stem
}

fn Planner.plan_move(edit self, scene: Str, before: Mention) {
  at = look_up(@scenes, before.name, "scene")
    else fail Fault { why: "No scene is called “{before.name.text}”." }
  if @scene_ids[at] == scene { fail Fault { why: "A scene can't come before itself." } }
  @made.plan.moves.push(Move { scene, before: @scene_ids[at] })
}

fn Planner.plan_panel(edit self, entry: Entry, scene: Str, place: Place) {
  was = @claim_panel(entry) else Panel { id: @new_id(), place }
  var draft = Draft {
    scene,
    panel: Panel {
      id: was.id,
      place,
      caption: reworded(was.caption, entry.caption),
      dialogue: reworded(was.dialogue, entry.dialogue else ""),
    },
  }

  for mention in entry.cast else [] {
    thing = @find_thing(mention.line, mention.name) else continue
    if not draft.panel.cast.has(thing.id) { draft.panel.cast.push(thing.id) }
  }

  for change in entry.changes {
    @plan_change(edit draft, change, was) catch Fault(it) { @note(change.line, it.why) }
  }

  // Their order means nothing, so it's no reason to alter the panel.
  if Set.of(draft.panel.exits) == Set.of(was.exits) { draft.panel.exits = was.exits }
  @made.plan.drafts.push(draft)
}

fn Planner.claim_panel(edit self, entry: Entry) -> Panel? {
  was = try entry.was
  if not @printed.has(was.place) {
    @note(was.line, "There's no panel {was.place.short()}.")
  } else if @claims.get(was.place) is some(line) {
    @note(was.line, "Panel {was.place.short()} is already claimed on line {line}.")
  } else {
    @claims[was.place] = was.line
    return @printed[was.place]
  }

  none
}

fn Planner.check_places(edit self, entries: [Entry]) {
  var lines = Map<Place, Int>()
  for entry in entries {
    place = entry.place else continue
    short = place.short()
    if lines.get(place) is some(line) {
      @note(entry.line, "The panel on line {line} is at {short} too.")
    } else if @printed.has(place) and not @claims.has(place) {
      @note(
        entry.line,
        "There's already a panel {short}. Choose another number, or revise it with “Was: {short}”.",
      )
    }

    _ = lines.get_or_insert(place, entry.line)
  }
}

fn Planner.find_thing(edit self, line: Int, name: Name) -> Thing? {
  found = look_up(@things, name, "thing") catch Fault(it) {
    @note(line, it.why)
    return none
  }

  if found is none { @note(line, "Nothing under Cast is called “{name.text}”.") }
  @series.things[try found]
}

fn Planner.plan_change(edit self, edit draft: Draft, change: Change, was: Panel) {
  thing = @find_thing(change.line, change.thing) else return
  if not draft.panel.cast.has(thing.id) {
    @note(change.line, "{thing.name} isn't in this panel's “With:” line.")
  }

  match change.event {
    :state(name, state) => {
      at = look_up(Directory(thing.details.map(it => it.name)), name, "detail")
        else fail Fault { why: "{thing.name} has no detail called “{name.text}”." }
      detail = thing.details[at]
      if draft.panel.changes.has(detail.id) {
        fail Fault { why: "“{detail.name}” is changed twice in this panel." }
      }

      draft.panel.changes[detail.id] = @find_or_add_state(detail, state)
    }
    :handover(from, to) => {
      if thing.kind != :prop { fail Fault { why: "Only a prop can change hands." } }
      giver = if from is some(name) { @find_holder(change.line, name) } else { none }
      handover = Handover { from: giver, to: @find_holder(change.line, to) }
      if draft.panel.handovers.has(thing.id) {
        fail Fault { why: "{thing.name} is handed over twice in this panel." }
      }

      draft.panel.handovers[thing.id] = handover
      if from is none { draft.without_giver.push(thing.id) }
      recorded = was.handovers.get(thing.id)
      @made.passes.push(Pass { line: change.line, panel: was.id, prop: thing.id, recorded })
    }
    :dies | :destroyed => {
      if (change.event == :dies) != (thing.kind == :character) {
        fail Fault { why: "A character “dies”, and a prop or a room is “destroyed”." }
      }

      if not draft.panel.exits.has(thing.id) { draft.panel.exits.push(thing.id) }
    }
  }
}

fn Planner.find_or_add_state(edit self, detail: Detail, name: Name) -> Id {
  states = detail.states + (@made.plan.states.get(detail.id) else [])
  if look_up(Directory(states.map(it => it.name)), name, "state") is some(at) {
    return states[at].id
  }

  if name.text.is_empty() { fail Fault { why: "Give the new state a name." } }
  id = @new_id()
  @made.plan.states.get_or_insert(detail.id, []).push(added_state(id, name.text))
  id
}

fn Planner.find_holder(edit self, line: Int, name: Name) -> Id? {
  if name.is_nobody() { return none }
  holder = @find_thing(line, name) else return @new_id()
  if holder.kind != :character {
    @note(line, "Only a character can hold a prop, and {holder.name} is a {holder.kind.name}.")
  }

  holder.id
}
