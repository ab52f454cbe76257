// How the story's one list of panels goes with the scenes that it's made from. This is only for
// proofs.
import ./series { Panel, Scene, panel_count }

pub spec fn panels_of(scenes: [Scene]) -> [Panel] { scenes.flat_map(scene => scene.panels) }

pub proof fn splits_at_scene(scenes: [Scene], at: Int) {
  require 0 <= at < scenes.size
  claim identical(
    panels_of(scenes),
    panels_of(scenes[..at]) + scenes[at].panels + panels_of(scenes[at + 1..]),
  )
  claim panels_of(scenes[..at]).size == panel_count(scenes[..at])
}

pub proof fn is_in_a_scene(scenes: [Scene], at: Int) {
  require 0 <= at < panels_of(scenes).size
  claim any scene in scenes {
    any panel in scene.panels { identical(panel, panels_of(scenes)[at]) }
  }
}

// Changing one panel of one scene changes just that panel of the story.
pub proof fn one_panel_changes(was: [Scene], now: [Scene], scene: Int, index: Int) {
  require 0 <= scene < was.size and 0 <= index < was[scene].panels.size and now.size == was.size
  require every other in 0..was.size { other == scene or identical(now[other], was[other]) }
  require now[scene].panels.size == was[scene].panels.size
  require identical(
    now[scene].panels,
    was[scene].panels.with_item_at(index, now[scene].panels[index]),
  )

  spec at = panel_count(was[..scene]) + index
  claim 0 <= at < panels_of(was).size and identical(panels_of(was)[at], was[scene].panels[index])
  claim identical(panels_of(now), panels_of(was).with_item_at(at, now[scene].panels[index]))

  splits_at_scene(was, scene)
  splits_at_scene(now, scene)
}

// One more panel in one scene is that one more panel in the story.
pub proof fn one_panel_more(fewer: [Scene], more: [Scene], scene: Int, index: Int) {
  require 0 <= scene < more.size
    and 0 <= index < more[scene].panels.size
    and fewer.size == more.size
  require every other in 0..more.size { other == scene or identical(fewer[other], more[other]) }
  require identical(fewer[scene].panels, more[scene].panels.without(index))
  claim is_permutation(panels_of(more), panels_of(fewer) + [more[scene].panels[index]])

  splits_at_scene(fewer, scene)
  splits_at_scene(more, scene)
  prove identical(fewer[..scene], more[..scene])
  prove identical(fewer[scene + 1..], more[scene + 1..])
}

// Two neighboring scenes that swap places take their panels with them.
pub proof fn neighbors_swap(was: [Scene], now: [Scene], at: Int) {
  require 0 <= at < was.size - 1
  require identical(now, was.with_item_at(at, was[at + 1]).with_item_at(at + 1, was[at]))
  claim is_permutation(panels_of(now), panels_of(was))

  splits_at_scene(was, at)
  splits_at_scene(now, at)
  splits_at_scene(was[at + 1..], 0)
  splits_at_scene(now[at + 1..], 0)
}

// One more scene is its panels more in the story.
pub proof fn one_scene_more(fewer: [Scene], more: [Scene], at: Int) {
  require 0 <= at < more.size and identical(fewer, more.without(at))
  claim is_permutation(panels_of(more), panels_of(fewer) + more[at].panels)
}
