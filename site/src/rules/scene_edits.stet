// The ways in which the scenes can be changed.
import ./edit_words { has_scene, only_reorders }
import ./edits { scene_position }
import ./series { Scene, Series }
import ./story_lemmas { neighbors_swap }

// Adds a scene at the end of the story, or renames the one that has this id.
pub fn put_scene(edit series: Series, id: Str, title: Str, time: Str) {
  spec was = (old series).scenes
  claim identical(series, Series { ..old series, scenes: series.scenes })
  claim if was.find_where(scene => scene.id == id) is some(at) {
    identical(series.scenes, was.with_item_at(at, Scene { ..was[at], title, time }))
  } else {
    identical(series.scenes, was + [Scene { id, title, time }])
  }

  if edit series.scene(id) is some(scene) {
    (scene.title, scene.time) = (title, time)
  } else {
    series.scenes.push(Scene { id, title, time })
  }
}

// Its panels go with it.
pub fn remove_scene(edit series: Series, id: Str) {
  claim identical(series, Series { ..old series, scenes: series.scenes })
  claim identical(series.scenes, (old series).scenes.filter(scene => scene.id != id))

  series.scenes.retain(scene => scene.id != id)
}

// Swaps a scene with the one before it in the story, or with the one after.
pub fn shift_scene(edit series: Series, id: Str, is_earlier: Bool) {
  spec was = (old series).scenes
  claim succeeds == has_scene(old series, id)
  claim only_reorders(old series, series)
  claim if was.find_where(scene => scene.id == id) is some(from) {
    to = if is_earlier { max(from - 1, 0) } else { min(from + 1, was.size - 1) }
    identical(series.scenes, was.with_item_at(from, was[to]).with_item_at(to, was[from]))
  } else {
    identical(series.scenes, was)
  }

  at = scene_position(series, id)
  other = if is_earlier { Int(at) - 1 } else { Int(at) + 1 }
  if 0 <= other < series.scenes.size {
    series.scenes.swap(at, other)
    proof neighbors_swap(was, series.scenes, min(at, other))
  }
}
