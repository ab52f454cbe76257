# Slips that no claim can rule out, for plant_slips.py. Each has a title, its file in site/src, the
# code that's there, the code to put in its place, and the tests that should then fail.

# The seven that got past the first build's tests. They weren't written down, so these are worked
# back from the tests that were added for them.

A sketch puts a prop in the wrong person's hands
  file:  art/blocking.stet
  right: held = props.filter(prop => prop.look.holder == person.thing.id)
  wrong: held = props.filter(prop => prop.thing.first_holder == person.thing.id)
  tests: art/blocking.tests

The braid's labels are all as wide as each other
  file:  parts/braid.stet
  right: style.flex-grow={stretch.size}
  wrong: style.flex-grow={1}
  tests: parts/braid.tests

A card's portrait has the look that the story begins with
  file:  screens/desk/thing_card.stet
  right: look={look_at(studio.story, at, thing)}
  wrong: look={look_at(studio.story, 0, thing)}
  tests: screens/desk/checklist.tests

A left sleeve is drawn on the right arm
  file:  art/portrait.stet
  right: "translate(75 96)"
  wrong: "translate(25 96)"
  tests: screens/desk/checklist.tests

The next appearance ignores the chosen order
  file:  screens/desk/stage.stet
  right: order.next_appearance(studio.story, by,
  wrong: order.next_appearance(studio.story, :story,
  tests: screens/desk/desk.tests

A panel that's moved always goes to the end of its scene
  file:  screens/story.stet
  right: move.id, scene, move.before
  wrong: move.id, scene, none
  tests: screens/story.tests

Every portrait on a sheet has the look that the story ends with
  file:  screens/thing_sheet.stet
  right: look={era.look}
  wrong: look={history.eras(studio.story, thing).last()?.look else era.look}
  tests: screens/thing_sheet.tests
