// The characters, props and rooms of the sample series.
import ../rules/series { Detail, State, Thing }
import ../rules/staging { Figure, Mark, Spot }

fn detail(id: Str, name: Str, spot: Spot, start: Str, later: [(Str, Mark)]) -> Detail {
  states = [State { id: start, name: start }]
    + later.map(((state, mark)) => State { id: state, name: state, mark })
  Detail { id, name, spot, states }
}

fn thing(
  id: Str,
  name: Str,
  figure: Figure,
  notes: Str,
  details: [Detail],
  holder: Str? = none,
) -> Thing {
  Thing { id, kind: figure.kind, name, figure, notes, details, first_holder: holder }
}

pub fn things() -> List<Thing> {
  [
    thing("ren", "Ren", :spiky, "Solid black hair. The jacket closes left over right.", [
      detail("sleeve", "Left sleeve", :left, "intact", [("torn", :tear), ("patched", :patch)]),
      detail("cheek", "Cheek", :upper, "unmarked", [("cut", :cut), ("bandaged", :bandage)]),
    ]),
    thing("mio", "Mio", :ponytail, "Toned hair, tied high on her left.", [
      detail("arm", "Right arm", :right, "unhurt", [("burned", :scorch), ("wrapped", :bandage)]),
    ]),
    thing("iwao", "Master Iwao", :elder, "His eyes are never drawn open.", [
      detail("robe", "Robe", :bottom, "clean", [("sooty", :stain)]),
    ]),
    thing("heron", "The Heron", :straw_hat, "The scarf always hides his mouth.", [
      detail("hat", "Hat", :top, "whole", [("split", :crack)]),
    ]),
    thing(
      "lantern",
      "Moon lantern",
      :lantern,
      "Five ribs, and one tassel.",
      details: [
        detail("paper", "Paper", :right, "whole", [("ripped", :tear), ("patched", :patch)]),
        detail("flame", "Flame", :middle, "unlit", [("lit", :glow)]),
      ],
      holder: "iwao",
    ),
    thing(
      "sword",
      "Gray sword",
      :sword,
      "An oval guard, and no ornament.",
      details: [detail("blade", "Blade", :upper, "keen", [("chipped", :crack)])],
      holder: "heron",
    ),
    thing("workshop", "Workshop", :interior, "The round window is on the right.", [
      detail("screens", "Screens", :left, "papered", [("burned", :scorch), ("boarded up", :patch)]),
    ]),
    thing("bridge", "Willow Bridge", :bridge, "The mountains are always upstream.", [
      detail("railing", "Railing", :right, "whole", [("broken", :tear)]),
    ]),
    thing("shrine", "Hill shrine", :shrine, "One gate, between two cedars.", []),
  ]
}
