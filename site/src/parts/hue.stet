// Each thing has a color, which ties its threads to its part of the checklist.
import ../studio

// Steps of the golden angle keep neighbors in the cast far apart.
pub fn hue_of(thing: Str) -> Int {
  position = studio.series.things.find_where(it => it.id == thing) else 0
  (35 + position * 137) % 360
}
