import ./tales { changing, handing, lamp, panel, ren }

test "a flashback is warned of the last change that the reader saw" {
  story = [
    panel(5), changing(1, "sleeve", "torn"), changing(2, "sleeve", "patched"),
    changing(9, "cheek", "cut"),
  ]
  expect items(story, 0, ren()) == [
    Item { fact: :state("sleeve", "whole"), since: none, not_yet: 2 },
    Item { fact: :state("cheek", "clear"), since: none, not_yet: none },
  ]
}

test "a later return to the same state is nothing to be warned of" {
  story = [panel(5), changing(1, "sleeve", "torn"), changing(2, "sleeve", "whole")]
  expect items(story, 0, ren())[0].not_yet == 1
}

test "a prop's last item says who has it, and since when" {
  story = [handing(1, "ren", "mio"), panel(5), handing(2, "mio", "ren")]
  expect items(story, 1, lamp()).last()
    == Item { fact: :holder("lamp", "mio"), since: 0, not_yet: 2 }
}

test "with no change in sight, the warning names the last printed panel that shows the result" {
  story = [
    panel(5), changing(8, "sleeve", "torn"), panel(2), panel(1), Panel { ..panel(3), cast: [] },
    changing(9, "sleeve", "whole"), panel(4),
  ]
  expect items(story, 0, ren()).map(it => it.not_yet) == [2, none]
}
