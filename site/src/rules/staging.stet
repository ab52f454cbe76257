// The choices from which a panel's sketch is put together. No rule of continuity depends on them.
import ./series { Kind }

pub table Figure | kind: Kind | label: Str {
  cropped        | :character | "Cropped hair"
  spiky          | :character | "Spiky hair"
  bob            | :character | "Bob"
  ponytail       | :character | "Ponytail"
  elder          | :character | "Elder"
  straw_hat      | :character | "Straw hat"
  parcel         | :prop      | "Parcel"
  lantern        | :prop      | "Lantern"
  sword          | :prop      | "Sword"
  umbrella       | :prop      | "Umbrella"
  letter         | :prop      | "Letter"
  interior       | :room      | "Interior"
  bridge         | :room      | "Bridge"
  shrine         | :room      | "Shrine"
  street         | :room      | "Street"
}

// Where on its figure a detail is marked.
pub table Spot | on_character: Str | on_object: Str {
  top          | "Head"            | "Top"
  upper        | "Face"            | "Upper part"
  left         | "Left arm"        | "Left side"
  right        | "Right arm"       | "Right side"
  middle       | "Chest"           | "Middle"
  bottom       | "Legs"            | "Bottom"
}

pub table Mark | label: Str {
  plain        | "No mark"
  tear         | "Tear"
  cut          | "Cut"
  crack        | "Crack"
  scorch       | "Scorch"
  stain        | "Stain"
  bandage      | "Bandage"
  patch        | "Patch"
  glow         | "Glow"
}

pub table Shot | label: Str {
  wide         | "Wide"
  medium       | "Medium"
  close        | "Close-up"
}

pub table Effect | label: Str {
  calm           | "None"
  impact         | "Speed lines"
  rain           | "Rain"
  night          | "Night"
}
