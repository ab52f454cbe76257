// How the story's one list of panels goes with the scenes that it's made from. This is only for
// proofs.
import ./series { Panel, Scene, panel_count }

pub spec fn panels_of(scenes: [Scene]) -> [Panel] { scenes.flat_map(scene => scene.panels) }

pub proof fn counts_its_panels(scenes: [Scene]) {
  claim panels_of(scenes).size == panel_count(scenes)
}

pub proof fn splits_at_scene(scenes: [Scene], at: Int) {
  require 0 <= at < scenes.size
  claim identical(
    panels_of(scenes),
    panels_of(scenes[..at]) + scenes[at].panels + panels_of(scenes[at + 1..]),
  )
  claim panels_of(scenes[..at]).size == panel_count(scenes[..at])

  counts_its_panels(scenes[..at])
  prove identical(scenes, scenes[..at] + [scenes[at]] + scenes[at + 1..])
  flat_map_join(scenes[..at], [scenes[at]], scene => scene.panels)
  flat_map_join(scenes[..at] + [scenes[at]], scenes[at + 1..], scene => scene.panels)
}

pub proof fn is_in_a_scene(scenes: [Scene], at: Int) {
  require 0 <= at < panels_of(scenes).size
  claim any scene in scenes {
    any panel in scene.panels { identical(panel, panels_of(scenes)[at]) }
  }
}
