# Slips that no claim can rule out, for plant_slips.py. Each has a title, its file in site/src, the
# code that's there, the code to put in its place, and the tests that should then fail.

# The seven that got past the first build's tests. They weren't written down, so these are worked
# back from the tests that were added for them.

A sketch puts a prop in the wrong person's hands
  file:  art/blocking.stet
  right: held = props.filter(prop => prop.look.holder == person.thing.id)
  wrong: held = props.filter(prop => prop.thing.first_holder == person.thing.id)
  tests: art/blocking.tests

The braid's labels are all as wide as each other
  file:  parts/braid.stet
  right: style.flex-grow={stretch.size}
  wrong: style.flex-grow={1}
  tests: parts/braid.tests

A card's portrait has the look that the story begins with
  file:  screens/desk/thing_card.stet
  right: look={look_at(continuity.story, at, thing)}
  wrong: look={look_at(continuity.story, 0, thing)}
  tests: screens/desk/checklist.tests

A left sleeve is drawn on the right arm
  file:  art/portrait.stet
  right: "translate(75 96)"
  wrong: "translate(25 96)"
  tests: screens/desk/checklist.tests

The next appearance ignores the chosen order
  file:  screens/desk/stage.stet
  right: order.next_appearance(continuity.story, by,
  wrong: order.next_appearance(continuity.story, :story,
  tests: screens/desk/desk.tests

A panel that's moved always goes to the end of its scene
  file:  screens/story.stet
  right: move.id, scene, move.before
  wrong: move.id, scene, none
  tests: screens/story.tests

Every portrait on a sheet has the look that the story ends with
  file:  screens/thing_sheet.stet
  right: look={era.look}
  wrong: look={history.eras(continuity.story, thing).last()?.look else era.look}
  tests: screens/thing_sheet.tests

# The desk.

The previous appearance ignores the chosen order
  file:  screens/desk/stage.stet
  right: order.previous_appearance(continuity.story, by,
  wrong: order.previous_appearance(continuity.story, :story,
  tests: screens/desk/desk.tests

A link says how the thing looks here, and not there
  file:  screens/desk/stage.stet
  right: thing, then, now)
  wrong: thing, now, then)
  tests: screens/desk/desk.tests

What's had out of shot is a panel behind
  file:  screens/desk/thing_card.stet
  right: out_of_shot(continuity.story, at,
  wrong: out_of_shot(continuity.story, max(at, 1) - 1,
  tests: screens/desk/checklist.tests

A card has the contradictions of every panel
  file:  screens/desk/thing_card.stet
  right: found.at == at and found.thing
  wrong: found.at >= at and found.thing
  tests: screens/desk/walk.tests

A card has only the first of its contradictions
  file:  screens/desk/thing_card.stet
  right: if found.at == at and found.thing == thing.id
  wrong: if continuity.contradictions.find_where(it => it.at == at and it.thing == thing.id) == index
  tests: screens/contradictions.tests

Everyone in a panel is said to die when one does
  file:  screens/desk/thing_card.stet
  right: panel.exits.has(thing.id)
  wrong: not panel.exits.is_empty()
  tests: screens/desk/checklist.tests

One reference too many is hidden with no button
  file:  screens/desk/thing_card.stet
  right: @found.size > most_references
  wrong: @found.size > most_references + 1
  tests: screens/desk/checklist.tests

The references stay those of the first panel that was centered
  file:  screens/desk/thing_card.stet
  right: live found = references(
  wrong: var found = references(
  tests: screens/desk/walk.tests

A tick that has lapsed is still counted
  file:  screens/desk/checklist.stet
  right: lines.count(line => panel.ticked.has(line.fact))
  wrong: panel.ticked.size
  tests: forms/events_form.tests

The desk opens at the first panel to happen that needs inking
  file:  screens/desk/desk.stet
  right: none => continuity.reading_route.first_where(
  wrong: none => order.route(continuity.story, :story).first_where(
  tests: screens/desk/desk.tests

A prop that will be put down is warned of as held
  file:  wording.stet
  right: else return "put down"
  wrong: else return "held"
  tests: screens/desk/checklist.tests

# The other screens.

The contradictions are listed in story order
  file:  screens/contradictions.stet
  right: found => continuity.story[found.at].place
  wrong: found => found.at
  tests: screens/contradictions.tests

Marking one thing as redrawn inks the whole panel again
  file:  parts/redrawn_button.stet
  right: art_edits.record_art(edit series, panel, found.thing, due)
  wrong: { _ = due; art_edits.ink(edit series, panel) }
  tests: screens/contradictions.tests

Marking as redrawn records the look before the panel's own changes
  file:  parts/redrawn_button.stet
  right: look_at(continuity.story, found.at,
  wrong: look_at(continuity.story, max(found.at, 1) - 1,
  tests: screens/contradictions.tests

The bar counts the flagged panels, and not the contradictions
  file:  parts/top_bar.stet
  right: {continuity.contradictions.size}
  wrong: {continuity.flagged.size}
  tests: screens/contradictions.tests

A dead holder is explained as the prop's own end
  file:  wording.stet
  right: ending(series.thing(holder) else thing,
  wrong: ending(if holder.is_empty() { thing } else { thing },
  tests: screens/contradictions.tests

A prop that's picked up is said to come from someone
  file:  wording.stet
  right: source = if giver is none {
  wrong: source = if holder is none {
  tests: screens/contradictions.tests

A sketch in pencil has the look that the story ends with
  file:  art/blocking.stet
  right: looks.look_at(story, at, thing)
  wrong: looks.look_after(story, thing)
  tests: screens/pages.tests

A sketch of inked art hides its mistakes
  file:  art/blocking.stet
  right: try panel.drawn(id)
  wrong: looks.look_at(story, at, thing)
  tests: screens/pages.tests

A sketch's room has no marks
  file:  art/sketch.stet
  right: if actor.thing.kind == :room key
  wrong: if actor.thing.kind == :room and actor.thing.details.is_empty() key
  tests: screens/pages.tests

A right sleeve is drawn on the left arm
  file:  art/portrait.stet
  right: "translate(25 96)"
  wrong: "translate(75 96)"
  tests: screens/desk/checklist.tests

The pages of a chapter run together
  file:  screens/pages.stet
  right: get_or_insert(place.page, [])
  wrong: get_or_insert(min(place.page, 3), [])
  tests: screens/pages.tests

The braid picks out the flashbacks by their place in the reading
  file:  parts/braid.stet
  right: continuity.flashbacks.has(at)
  wrong: continuity.flashbacks.has(step)
  tests: parts/braid.tests

A panel that's dragged stays in its own scene
  file:  screens/story.stet
  right: move.to.list
  wrong: move.from.list
  tests: screens/story.tests

The story names a prop's giver in place of its taker
  file:  wording.stet
  right: "To {name_of(series, handover.to)}"
  wrong: "To {name_of(series, handover.from)}"
  tests: screens/story.tests

# The forms, saving and files.

The form for a change forgets a handover that's recorded
  file:  forms/events_form.stet
  right: var changes_hands = subject.panel.handovers.has(subject.thing.id)
  wrong: var changes_hands = false
  tests: forms/events_form.tests

The form for a change forgets the changes that are recorded
  file:  forms/events_form.stet
  right: chosen: subject.panel.changes.get(detail.id),
  wrong: chosen: none,
  tests: forms/events_form.tests

The form for a change forgets a death that's recorded
  file:  forms/events_form.stet
  right: var is_exit = subject.panel.exits.has(subject.thing.id)
  wrong: var is_exit = false
  tests: forms/events_form.tests

A handover that's unticked is saved all the same
  file:  forms/events_form.stet
  right: if @changes_hands { @handover }
  wrong: if @changes_hands or @handover.to is not none { @handover }
  tests: forms/events_form.tests

A new handover starts from the prop's last holder in the story
  file:  forms/events_form.stet
  right: holder_after(continuity.story[..subject.at],
  wrong: holder_after(continuity.story,
  tests: forms/events_form.tests

"No change" names the state that the panel changes to
  file:  forms/events_form.stet
  right: state_after(continuity.story[..subject.at],
  wrong: state_after(continuity.story[..subject.at + 1],
  tests: forms/events_form.tests

The form for the art opens with the look that's due
  file:  forms/art_form.stet
  right: subject.panel.drawn(subject.thing.id) else @due
  wrong: @due
  tests: forms/art_form.tests

"Match the story" leaves out the panel's own changes
  file:  forms/art_form.stet
  right: look_at(continuity.story, subject.at,
  wrong: look_at(continuity.story, max(subject.at, 1) - 1,
  tests: forms/art_form.tests

A panel's form is saved over another tab's
  file:  forms/open_form.stet
  right: overtaking.check_panel(form.series, now, id, kept)
  wrong: overtaking.check_panel(now, now, id, kept)
  tests: forms/panel_form.tests

An edit is saved though the series no longer hangs together
  file:  studio.stet
  right: if not is_sound(current) { fail Refusal.missing }
  wrong: _ = is_sound(current)
  tests: studio.tests

A saved series is opened though it doesn't hang together
  file:  studio.stet
  right: if is_sound(saved) { saved } else { none }
  wrong: saved
  tests: studio.tests

Undo reaches back past another tab's change
  file:  studio.stet
  right: on.outside_change: undoing.forget(),
  wrong:
  tests: studio.tests

A change that does nothing is a step to undo
  file:  studio.stet
  right: if before != @series { undoing.record(before, script) }
  wrong: undoing.record(before, script)
  tests: studio.tests

A file is opened though it doesn't hang together
  file:  opening.stet
  right: if not is_sound(opened.series) { return refuse(file) }
  wrong: _ = is_sound(opened.series)
  tests: opening.tests

Change is saved over another tab's handover
  file:  rules/overtaking.stet
  right: and before.handovers.get(thing.id) == after.handovers.get(thing.id)
  wrong:
  tests: forms/open_form.tests

As inked is refused whenever anything in its panel has changed
  file:  rules/overtaking.stet
  right: before.drawn(id) == after.drawn(id)
  wrong: before == after
  tests: forms/open_form.tests

Undo or Redo erases work that this tab hasn't heard of
  file:  studio.stet
  right: if current != shown { return false }
  wrong: _ = shown
  tests: studio.tests

A file's scans are lost but for the first
  file:  file_format.stet
  right: text.trim().strip_prefix(",") else text
  wrong: text
  tests: scans.tests

# Ends, what's left over in the art, and a series that can't be read.

A link calls a dead man destroyed
  file:  screens/desk/stage.stet
  right: wording.life(thing.kind, it)
  wrong: wording.life(:prop, it)
  tests: screens/desk/checklist.tests

A warning names the state from before the panel that the reader saw
  file:  screens/desk/thing_card.stet
  right: continuity.story[..later + 1]
  wrong: continuity.story[..later]
  tests: screens/desk/checklist.tests

The sketch loses what's left over in the art
  file:  art/blocking.stet
  right: filter(id => panel.has_leftover(id))
  wrong: filter(id => id.is_empty())
  tests: screens/desk/leftovers.tests

As inked isn't told that the thing has left the list
  file:  rules/overtaking.stet
  right: and before.cast.has(id) == after.cast.has(id)
  wrong:
  tests: screens/desk/leftovers.tests

A panel's form names what stays as dropped
  file:  forms/panel_form.stet
  right: Panel { ..panel, cast: leavers }
  wrong: Panel { ..panel, cast: if leavers.is_empty() { leavers } else { panel.cast } }
  tests: forms/panel_form.tests

A discard takes whatever is in the slot
  file:  studio.stet
  right: saved_text() == text and
  wrong: saved_text() is not none and
  tests: parts/unreadable.tests

# Scripts.

A sheet marks the looks from before the end
  file:  screens/thing_sheet.stet
  right: if era.life == :ended {
  wrong: if era.life != :ended {
  tests: screens/thing_sheet.tests

A panel joins after the last in its scene that's printed earlier, and not the last printed
  file:  rules/script/plan.stet
  right: if landing == 0 or panels[landing - 1].place < other.place {
  wrong: if landing <= at {
  tests: rules/script/script_model.tests

Panels join a scene in the script's order
  file:  rules/script/plan.stet
  right: joiners.sorted_by(it => it.panel.place)
  wrong: joiners
  tests: rules/script/script_model.tests

A giver is whoever has the prop afterward
  file:  rules/script/plan.stet
  right: holder_after(story[..at],
  wrong: holder_after(story[..at + 1],
  tests: rules/script/script_model.tests

A chapter's own script trims its words
  file:  rules/script/planner.stet
  right: if one_line(was) == typed { was } else { typed }
  wrong: if was == typed { was } else { typed }
  tests: rules/script/writing.tests

A chapter's own script reorders a panel's ends
  file:  rules/script/planner.stet
  right: if Set.of(draft.panel.exits) == Set.of(was.exits) {
  wrong: if draft.panel.exits == was.exits {
  tests: rules/script/writing.tests

A preview leaves out a panel that only changes scene
  file:  rules/script/summary.stet
  right: it.scene == now.scene and it.panel == now.panel
  wrong: it.panel == now.panel
  tests: rules/script/summary.tests

A preview names what's recorded as dropped
  file:  screens/script/preview.stet
  right: events_beyond(was, change.now.panel)
  wrong: events_beyond(change.now.panel, was)
  tests: screens/script/preview.tests

A double click takes in a fresh preview
  file:  screens/script/script.stet
  right: event.click_count < 2
  wrong: event.click_count < 3
  tests: screens/script/taking_in.tests

Text that has changed can be taken in by its old preview
  file:  screens/script/script.stet
  right: is_ready = @is_current and
  wrong: is_ready =
  tests: screens/script/taking_in.tests

Filling the box doesn't ask about text that another tab has typed
  file:  screens/script/script.stet
  right: , over: seen.text)
  wrong: )
  tests: screens/script/revising.tests

# Favorites.

A star can't be cleared
  file:  screens/desk/thing_card.stet
  right: thing.id, not is_favorite)
  wrong: thing.id, true)
  tests: screens/desk/favorites.tests

One star lights up every card
  file:  screens/desk/thing_card.stet
  right: panel.favorites.has(thing.id)
  wrong: not panel.favorites.is_empty()
  tests: screens/desk/favorites.tests

A reference shows another thing's star
  file:  screens/desk/thing_card.stet
  right: continuity.story[other].favorites.has(thing.id)
  wrong: not continuity.story[other].favorites.is_empty()
  tests: screens/desk/favorites.tests

A sheet shows another thing's star
  file:  screens/thing_sheet.stet
  right: continuity.story[at].favorites.has(thing.id)
  wrong: not continuity.story[at].favorites.is_empty()
  tests: screens/desk/favorites.tests

# Work that's lost without a word.

An overtaken tab doesn't say so until its next edit
  file:  saving.stet
  right: storage.watch(key, on.outside_change: look_again())
  wrong: storage.watch(key, on.outside_change: {})
  tests: parts/unsaved.tests

Undo brings dropped edits back, over the other tab's work
  file:  studio.stet
  right: @saver.drop_edits()
  wrong: @saver.drop_edits(); if @standing == :saved { return }
  tests: parts/unsaved.tests

Undo puts a script over text that's been typed since
  file:  script_box.stet
  right: not current.has_typing()
  wrong: current.text != script
  tests: screens/script/undoing.tests

Redo empties the box though the series wasn't saved
  file:  undoing.stet
  right: some(script) and studio.standing == :saved
  wrong: some(script)
  tests: screens/script/undoing.tests

An opened series keeps the ids of its file, and so shows the replaced series' scans
  file:  opening_scans.stet
  right: ids[id] = here
  wrong: ids[id] = if here == id { here } else { id }
  tests: opening_scans.tests

A scan that comes under another id is stored again
  file:  scans.stet
  right: shelf.checksums[other] == checksum
  wrong: shelf.checksums[other] != checksum
  tests: opening_scans.tests

A file is taken whether or not its scans have begun
  file:  file_format.stet
  right: between.words().list().join("") == before_scans
  wrong: between.size >= 0
  tests: file_format.tests
