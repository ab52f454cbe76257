// What a studio records about its manga. Nothing here says how a thing looks in a panel, since
// that's always worked out from the changes that come before it.
import json { Json }
import ./staging { Effect, Figure, Mark, Shot, Spot }
import ./story_lemmas { panels_of, splits_at_scene }

pub type Id = Text

pub data Series { title: Text, things: List<Thing> = [], scenes: List<Scene> = [] }
pub Series is Json

pub table Kind | label: Str  | plural: Str {
  character    | "Character" | "Characters"
  prop         | "Prop"      | "Props"
  room         | "Room"      | "Rooms"
}

// A character, a prop or a room. Its `notes` say what never changes about it.
pub data Thing {
  key id: Id,
  kind: Kind,
  name: Text,
  notes: Text = "",
  figure: Figure = :cropped,
  details: List<Detail> = [],
  first_holder: Id? = none,
}

// A part of a thing that can change, such as a sleeve. It begins the story in its first state.
pub data Detail { key id: Id, name: Text, spot: Spot = :middle, states: States }
pub type States = List<State> where it.size >= 1
pub data State { key id: Id, name: Text, mark: Mark = :plain }

// The scenes are kept in story order, and so are the panels in each.
pub data Scene { key id: Id, title: Text, time: Text = "", panels: List<Panel> = [] }

pub data Panel {
  key id: Id,
  place: Place,
  caption: Text = "",
  dialogue: Text = "",
  shot: Shot = :medium,
  effect: Effect = :calm,
  // The id of its scan. Saved series and files have it under this name.
  picture: Id? = none,
  cast: List<Id> = [],
  // The new state of each detail that changes here. This panel already shows it.
  changes: Map<Id, Id> = Map(),
  // These are keyed by the prop, so a panel can't give one prop to two people.
  handovers: Map<Id, Handover> = Map(),
  // The things that die or are destroyed here.
  exits: List<Id> = [],
  // What the finished art shows of each thing, which may since have left the cast. It's none until
  // the panel has been inked.
  inked: Map<Id, Look>? = none,
  // A tick names the whole fact, so it lapses if the story comes to call for something else.
  ticked: List<Fact> = [],
  // The things whose drawing here has a star. Like its art, a star outlasts a place in the cast.
  favorites: List<Id> = [],
}

// A none stands for nobody, as when a prop is picked up or put down.
pub data Handover { from: Id? = none, to: Id? = none }

// All that can vary about a thing: a state for each of its details, in their order, and a holder.
pub data Look {
  states: List<Id>,
  holder: Id? = none,
  // The name of a character who holds it in the art, but has since been deleted. The story never
  // calls for that, so such art is flagged and is no reference.
  deleted_holder: Text? = none,
}

// One line of a checklist.
pub type Fact = state(detail: Id, state: Id) | holder(prop: Id, holder: Id?)

// Where a panel is printed.
pub data Place { chapter: Number, page: Number, number: Number }
pub Place is Ordered
pub type Number = Int where 0 <= it <= 9999, "Use a whole number from 0 to 9999."

pub fn Series.thing(self, id: Str) -> read Thing? { @things.first_where(thing => thing.id == id) }

pub fn Series.scene(self, id: Str) -> edit Scene? { @scenes.first_where(scene => scene.id == id) }

// This goes by the scenes, since making the story would copy every panel.
pub fn Series.panel(self, id: Str) -> read Panel? {
  claim identical(result, @story().first_where(panel => panel.id == id))

  (scene, at) = try @locate(id)
  @scenes[scene].panels[at]
}

// The panel's scene, and its position in that.
pub fn Series.locate(self, id: Str) -> (Size, Size)? {
  spec found = panels_of(@scenes).find_where(panel => panel.id == id)
  claim if result is some((scene, at)) {
    scene < @scenes.size
      and at < @scenes[scene].panels.size
      and @scenes[scene].panels[at].id == id
      and found == panel_count(@scenes[..scene]) + at
  } else {
    found is none
  }

  for scene_at, scene in @scenes {
    invariant every panel in panels_of(@scenes[..scene_at]) { panel.id != id }

    proof splits_at_scene(@scenes, scene_at)
    if position_in(scene.panels, id) is some(at) { return (scene_at, at) }
  }

  none
}

pub fn Series.cast_of(self, panel: Panel) -> List<Thing> {
  claim every thing in result { panel.cast.has(thing.id) and @things.has(thing) }
  claim every thing in @things { result.has(thing) == panel.cast.has(thing.id) }

  @things.filter(thing => panel.cast.has(thing.id))
}

pub fn Series.scene_of(self, panel: Str) -> read Scene? {
  claim if result is some(scene) {
    scene.panels.any(it => it.id == panel) and @scenes.any(it => identical(it, scene))
  } else {
    every scene in @scenes { scene.panels.all(it => it.id != panel) }
  }

  @scenes.first_where(scene => scene.panels.any(it => it.id == panel))
}

pub fn Series.scans(self) -> Set<Id> { Set.of(@story().filter_map(panel => panel.picture)) }

pub fn Scene.heading(self) -> Text {
  if @time.is_empty() { @title } else { "{@title} · {@time}" }
}

pub fn Thing.detail(self, id: Str) -> read Detail? {
  @details.first_where(detail => detail.id == id)
}

// A state that's added to a detail is sketched as a tear, until someone chooses another mark.
pub fn added_state(take id: Id, take name: Text) -> State { State { id, name, mark: :tear } }

pub fn Detail.start(self) -> Id { @states[0].id }

pub fn Detail.state(self, id: Str) -> read State? { @states.first_where(state => state.id == id) }

pub fn Panel.is_inked(self) -> Bool { @inked is not none }

// What the finished art shows of a thing.
pub fn Panel.drawn(self, thing: Str) -> Look? {
  claim if @inked is some(art) { result == art.get(thing) } else { result is none }

  (try @inked).get(thing)
}

// Whether the thing has been taken off the list, but is still in the art.
pub fn Panel.has_leftover(self, thing: Str) -> Bool {
  @inked is some(art) and art.has(thing) and not @cast.has(thing)
}

pub fn Place.short(self) -> Text { "{@chapter}.{@page}.{@number}" }

pub fn Place.long(self) -> Text { "Chapter {@chapter}, page {@page}, panel {@number}" }

// Every panel, from the earliest moment of the story to the latest. The other rules call this list
// the story, and know a panel by its position in it.
pub fn Series.story(self) -> List<Panel> {
  // It has each scene's panels, in their own order, straight after those of the scenes before it.
  claim result.size == panel_count(@scenes)
  claim every number, scene in @scenes {
    every index, panel in scene.panels {
      identical(result.get(panel_count(@scenes[..number]) + index), some(panel))
    }
  }

  @scenes.flat_map(scene => scene.panels)
}

pub fn position_in(panels: [Panel], id: Str) -> Size? { panels.find_where(panel => panel.id == id) }

pub spec fn panel_count(scenes: [Scene]) -> Int { scenes.sum(scene => scene.panels.size) }
