import ./series { Place }

fn panel(chapter: series.Number, page: series.Number, take cast: List<Id>) -> Panel {
  Panel { id: "{chapter}.{page}", place: Place { chapter, page, number: 1 }, cast }
}

// The story opens with a flashback that's printed last. Page 10 would sort before page 9 as text.
fn tale() -> List<Panel> {
  [panel(2, 1, ["ren"]), panel(1, 2, ["ren"]), panel(1, 9, ["mio"]), panel(1, 10, ["ren", "mio"])]
}

test "reading order goes by chapter and then by page" {
  expect route(tale(), :reading) == [1, 2, 3, 0]
  expect route(tale(), :story) == [0, 1, 2, 3]
  expect route([], :reading).is_empty()
}

test "a link skips the panels that the thing isn't in" {
  expect next_appearance(tale(), :story, 1, "ren") == 3
  expect previous_appearance(tale(), :story, 3, "ren") == 1
  expect previous_appearance(tale(), :story, 2, "mio") is none
}

test "a flashback has different neighbors in each order" {
  expect previous_appearance(tale(), :story, 0, "ren") is none
  expect next_appearance(tale(), :story, 0, "ren") == 1
  expect previous_appearance(tale(), :reading, 0, "ren") == 3
  expect next_appearance(tale(), :reading, 0, "ren") is none
}

test "only the panel that goes back in time is a flashback" {
  expect flashbacks(tale()) == Set<Size>.of([0])
}

test "following the links visits the whole route" (places: List<Place>, order: Order) {
  story = places.map(place => Panel { id: "", place, cast: ["ren"] })
  steps = route(story, order)
  expect steps.sorted() == List<Size>.filled_by(story.size, at => at)
  for step, at in steps {
    expect next_appearance(story, order, at, "ren") == steps.get(step + 1)
    expect previous_appearance(story, order, at, "ren") == steps.get(step - 1)
  }
}
