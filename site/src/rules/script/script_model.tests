// Draws scripts for an edited sample, and compares what they propose with a plain reading of the
// rules that README.md gives for them.
import ../../sample/sample
import ../contradictions { in_story }
import ../model { Step, apply, pick }
import ../series { Handover, Id, Panel, Place, Scene, Series, State, Thing }
import ../soundness { is_sound }
import ./proposal { Proposal, propose }
import ./summary { Summary, summarize }

// Each u8 picks a scene, a panel, a thing or a state, and wraps round.
data Block { scene: u8, is_labeled: Bool, before: u8?, sketches: List<Sketch> }
data Sketch { was: u8?, place: u8?, acts: List<Act> }
data Act { thing: u8, state: u8?, to: u8?, from: u8?, ends: Bool }

// `placed` has each panel that the script names, with its scene's title. `open` has the handovers
// that name no giver.
data Model {
  series: Series,
  lines: List<Text> = [],
  placed: List<(Panel, Text)> = [],
  open: List<(Id, Id)> = [],
  pass_lines: Map<(Id, Id), Int> = Map(),
}

fn Model.scene_at(self, title: Str) -> Size {
  @series.scenes.find_where(it => it.title == title) else panic("it has been added")
}

fn Model.write_block(edit self, block: Block) {
  titles = sample.series().scenes.map(it => it.title) + ["Noon", "Dusk"]
  title = titles[Int(block.scene) % titles.size]
  @lines.push("Scene: {title}")
  if @series.scenes.all(it => it.title != title) { @series.scenes.push(Scene { id: title, title }) }
  if block.is_labeled {
    @lines.push("When: day {block.scene}")
    @series.scenes[@scene_at(title)].time = "day {block.scene}"
  }

  others = @series.scenes.map(it => it.title).filter(it => it != title)
  if block.before is some(number) and pick(others, number) is some(next) {
    @lines.push("Before: {next}")
    moved = @series.scenes.remove(@scene_at(title))
    @series.scenes.insert(@scene_at(next), moved)
  }

  for sketch in block.sketches { @write_panel(sketch, title) }
}

fn Model.write_panel(edit self, sketch: Sketch, title: Str) {
  unclaimed = @series.story().filter(it => @placed.all(done => done.0.id != it.id))
  was = if sketch.was is some(number) { pick(unclaimed, number) } else { none }
  place = if sketch.place is some(n) {
    Place { chapter: 1 + n % 2, page: n / 2 % 5, number: n / 10 % 6 }
  } else {
    was?.place else return
  }

  if unclaimed.any(it => it.place == place and it.id != was?.id) { return }
  if @placed.any(it => it.0.place == place) { return }
  caption = "Line {@lines.size + 1}."
  @lines.push("{place.short()} {caption}")
  if was is some(it) { @lines.push("Was: {it.place.short()}") }
  kept = was else Panel { id: caption, place }
  var panel = Panel { id: kept.id, place, caption, shot: kept.shot, effect: kept.effect }
  (panel.inked, panel.picture, panel.ticked) = (kept.inked, kept.picture, kept.ticked)
  panel.favorites = kept.favorites
  var names = List<Text>()
  for act in sketch.acts {
    thing = pick(@series.things.filter(it => not panel.cast.has(it.id)), act.thing) else break
    names.push(thing.name)
    panel.cast.push(thing.id)
    @write_act(edit panel, thing, act)
  }

  @lines.push("With: {names.join(", ")}")
  @placed.push((panel, Text(title)))
}

fn Model.write_act(edit self, edit panel: Panel, thing: Thing, act: Act) {
  if act.state is some(n) and pick(thing.details, n) is some(detail) {
    fresh = State { id: "fresh {n % 3}", name: "fresh {n % 3}", mark: :tear }
    state = pick(detail.states + [fresh], n / 2) else fresh
    @lines.push("- {thing.name}: {detail.name} = {state.name}")
    panel.changes[detail.id] = state.id
    for edit owner in @series.things {
      for edit it in owner.details {
        if it.id == detail.id and not it.states.has(state) { it.states = it.states + [state] }
      }
    }
  }

  if thing.kind == :prop and act.to is some(to) {
    (giver, taker) = (@holder(act.from else 0), @holder(to))
    from = if act.from is none { "" } else { "from {giver?.name else "nobody"} " }
    @lines.push("- {thing.name}: {from}to {taker?.name else "nobody"}")
    panel.handovers[thing.id] = Handover { from: giver?.id, to: taker?.id }
    @pass_lines[(panel.id, thing.id)] = @lines.size
    if act.from is none { @open.push((panel.id, thing.id)) }
  }

  if act.ends {
    @lines.push("- {thing.name}: {if thing.kind == :character { "dies" } else { "destroyed" }}")
    panel.exits.push(thing.id)
  }
}

fn Model.holder(self, number: u8) -> Thing? {
  @series.things.filter(it => it.kind == :character).get(number % 5)
}

// Those that stay are rewritten and those that leave are lifted. The rest join in the script's
// order.
fn Model.place_panels(edit self) {
  var joiners = List<(Panel, Text)>()
  for (panel, title) in @placed {
    edit panels = @series.scenes[@scene_at(title)].panels
    if panels.find_where(it => it.id == panel.id) is some(at) {
      panels[at] = panel
    } else {
      joiners.push((panel, title))
    }
  }

  for edit scene in @series.scenes {
    scene.panels.retain(it => joiners.all(joiner => joiner.0.id != it.id))
  }

  for (panel, title) in joiners {
    edit panels = @series.scenes[@scene_at(title)].panels
    last = panels.map(it => it.place).filter(it => it < panel.place).max()
    panels.insert((panels.find_where(it => last == it.place) else -1) + 1, panel)
  }
}

// Plays the story forward to name the givers, and returns the lines that give a prop to its giver.
fn Model.replay(edit self, before: Series) -> List<Int> {
  var holders = Map.of(@series.things, it => (it.id, it.first_holder)), idle = List<Int>()
  for edit scene in @series.scenes {
    for edit panel in scene.panels {
      for prop, edit handover in panel.handovers {
        if @open.has((panel.id, prop)) { handover.from = holders[prop] }
        holders[prop] = handover.to
        is_old = before.story().any(it => it.id == panel.id and it.handovers.get(prop) == handover)
        if handover.from == handover.to and not is_old { idle.push(@pass_lines[(panel.id, prop)]) }
      }
    }
  }

  idle.sorted()
}

// The two differ in the ids that they make up, so this puts names in their place.
fn by_names(original: Series) -> Series {
  var named = original, states = Map<(Id, Id), Text>()
  for edit thing in named.things {
    for edit detail in thing.details {
      for state in detail.states { states[(detail.id, state.id)] = state.name }
      detail.states = detail.states.map(it => State { ..it, id: it.name })
    }
  }

  for edit scene in named.scenes {
    scene.id = scene.title
    for edit panel in scene.panels {
      (panel.id, panel.exits) = (panel.caption, panel.exits.sorted())
      for detail, edit state in panel.changes { state = states[(detail, state)] }
    }
  }

  named
}

fn check_summary(made: Proposal) {
  (was, now, told) = (made.before.story(), made.after.story(), summarize(made))
  expect (told == Summary {}) == (made.after == made.before)
  expect told.panels.map(it => it.now.panel)
    == now.filter(it => not was.has(it)).sorted_by(it => it.place)
  expect in_story(was, made.before.things).size - told.going.size + told.appearing.size
    == in_story(now, made.after.things).size

  // The scenes that it doesn't mention are as they were, and in the same order.
  untold = made.after.scenes.filter(it => told.scenes.all(c => made.after.scenes[c.at].id != it.id))
  expect untold.map(it => it.heading())
    == made.before.scenes.filter(it => untold.any(kept => kept.id == it.id)).map(it => it.heading())
}

fn check_script(steps: [Step], blocks: [Block]) {
  var before = sample.series()
  for step in steps { apply(edit before, step) }
  var model = Model { series: before }
  for block in blocks { model.write_block(block) }
  model.place_panels()
  idle = model.replay(before)
  match propose(before, model.lines.join("\n"), "made") {
    :faulty(mistakes) => expect mistakes.map(it => it.line) == idle
    :ready(made) => {
      expect idle.is_empty() and is_sound(made.after)
      expect by_names(made.after) == by_names(model.series)
      check_summary(made)
    }
  }
}

test "any script does just what a plain model does, and its summary tells of all that" (
  steps: List<Step>,
  blocks: List<Block>,
) {
  set_time_limit(4m)
  check_script(steps, blocks)
}

// Few drawn scripts have such a handover, so this tries each.
test "a handover with no giver agrees with the model, whatever its prop, taker and scene" {
  set_time_limit(2m)
  tale = sample.series()
  for thing, prop in tale.things {
    if prop.kind != :prop { continue }
    act = Act { thing: u8(thing), state: none, to: u8(each(0..5)), from: none, ends: false }
    sketches: List<Sketch> = [Sketch { was: none, place: 0, acts: [act] }]
    for scene in 0..=tale.scenes.size {
      check_script([], [Block { scene: u8(scene), is_labeled: false, before: none, sketches }])
    }
  }
}
