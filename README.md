# When We Last Saw It

A continuity browser for a manga studio. Center a panel, and it tells you how each character, prop
and room should look at that moment of the story, which finished panels you can copy from, and what
contradicts what. It runs in the browser with no server, and opens on a short sample that has three
mistakes to find.

    stet run --watch    # serves it at http://127.0.0.1:8080
    stet release        # writes site/dist, which works from any folder of a static host

It's written in Stet, whose pages are experimental. It has only been tried in Chromium.

## Using it

- **Desk** centers a panel, with a thread from each thing to its previous and next appearance, in
  story order or reading order. Tick off the checklist, and mark the panel as inked. **Change**
  records an injury, a repair, a handover or a death. **As inked** says what the art really shows.
  A thing that's taken out of an inked panel is "Still in the inked art" until you mark it as
  redrawn, put it back or go back to pencil. A star marks a favorite drawing, as described below.
- **Story** sets story time. Move a scene or drag a panel, and every look follows.
- **Pages** has the panels as they're printed. Each is a generated sketch until you add a scan.
- **Script** takes a whole chapter as text, or gives you one to revise. Its form is below.
- **Cast** has each thing's details, and a sheet of the looks that it goes through. A new look
  starts at the thing's end, and those from there on are marked "Dead" or "Destroyed".
- **Contradictions** lists what can't be true, with a way to put each right.

The keys are ← and → to step, O to switch order, / to search, and Ctrl+Z or ⌘Z to undo. Work is
saved in this browser. The menu under the series' title downloads it as one file, scans included.
If a scan can't be put in the file, or restored from it, the page says so. A download has the series
as it was at the press, even if it has to wait for an earlier one.

If the saved series can't be read, the page shows the sample, and a warning that offers the saved
text as a download, exactly as it was. Each such text has its own warning, which stays until you
discard it and confirm.

## Saving

One rule must always hold. A tab never shows an edit that isn't saved without saying so.

- **If there's no room,** a warning stays under the bar, and can't be dismissed. Once there's room,
  the next edit saves everything.
- **If another tab has saved meanwhile,** the warning says so, and this tab saves nothing over that.
  It offers to download this tab's series, or to go on from the saved one. That drops the unsaved
  edits at one press, and empties Undo.
- **The script's box** has a warning of its own, on every screen, which works in the same way.

## Opening a file

Two rules must always hold. A file opens with all of its cast and panels, or changes nothing.
Opening a file and then pressing Undo gives back the series as it was, with every scan byte for
byte. So opening is a step of Undo even if the file is just like the series.

- **A file that's cut** anywhere before its scans begin is refused. One that's cut among them opens
  with those before the cut, and a warning. Line breaks make no difference, wherever JSON allows one.
- **From Replace until the file is in,** a dialog says that it's opening, and that tab takes no edit,
  Undo or other replacement. If another tab changes the series meanwhile, the page asks again, as
  often as that happens. Cancel keeps that tab's work.
- **The series that's opened has the file's scans,** damaged or not, and the one that it replaces
  keeps its own. A scan that the browser already has takes no more room, whatever its id in the file.
- **If the file lacks a scan,** the page warns, and the panel shows any that the browser has under
  that id.

## Favorites

In an inked panel, each thing's card has a star, which makes that drawing of it a favorite. Each
press is one step of Undo. Stars are saved with the series, and an older one opens with none.

Two rules must always hold. A star changes no checklist, link, contradiction or record of any art.
It only reorders "Copy from", so no panel is lost from that or is in it twice.

- **"Copy from"** has the thing's favorites first, and then the others. In each group the nearest in
  the story comes first, or the earlier of two that are as near. A favorite has a small star, there
  and on the thing's sheet.
- **A favorite still has to match exactly,** as the brief asks of every reference. So it isn't
  offered where the thing has another look, or while its own art is wrong. The sheet still stars it.
- **A star stays** when its panel is moved or renumbered, and when the thing's art is corrected, by
  **As inked** or by marking it as redrawn.
- **A thing that's off a panel's list** shows no star there, and has it again if it's put back.
- **A star goes** when its panel goes back to pencil, when the thing is deleted, or when it's marked
  as redrawn while it's off the list. Inking the panel again doesn't bring it back.

## Scripts

    Scene: The road north
    When: Two days later
    Before: The shrine steps

    3.1.1 Ren takes the lantern.
    Was: 2.1.3
    With: Ren, Mio, Moon lantern, Gray sword, Workshop
    Says: My turn.
    - Ren: Cheek = scarred
    - Moon lantern: to Ren
    - Gray sword: from Ren to nobody
    - Mio: dies
    - Workshop: destroyed

Three rules must always hold. Taking in a chapter's own script, unedited, changes nothing. A script
goes in whole and just as previewed, or not at all. No script changes what any art is recorded to
show.

- **`Scene:`** names the scene of the panels below it, and may come again later. An unknown title
  makes a new scene, last in the story. `When:` sets its label, which an empty `When:` clears. If
  there are several, the last counts. `Before:` moves it to just before another scene, which may be
  new anywhere in the script. The moves are made in the order that they're written.
- **A place** begins a panel, which is new and in pencil. With `Was:`, it's the panel that has that
  place before the script goes in. That keeps its art, stars, scan, ticks, shot and effect, and all
  else becomes what the script says. A panel's lines may come in any order. A script deletes no
  panel.
- **A panel that joins a scene** happens straight after the one there that's printed last before it,
  or first if there's none. That goes by the scenes and places that they all end up with.
- **Without `from`,** the giver is whoever has the prop by story order, once the whole script is in.
  Neither the giver nor the taker has to be in `With:`.
- **An unknown state** is added to its detail. It's sketched as a tear, as in the form, until you
  choose another mark under Cast.
- **Case, blank lines and indents** don't count, and no name or title is ever respelled.
- **Quotes** go round a name that has a comma, a colon, `=`, a quote or the word "to" in it, and a
  quote inside them is doubled: `"Mio, ""the fox"""`. A bare `nobody` in a handover is no one, so a
  character of that name is `"nobody"`. A title or a state only needs quotes if it begins with one.
- **Two scenes with one title** are `"Two strays" #1` and `"Two strays" #2`, counted in story order
  before the script goes in. The title alone is then a mistake. If a series file has two things,
  details or states with one name, they're numbered likewise, in the order that they were added.
- **What happens, `Says:` and `When:`** are taken as they're written, quotes and all. A line break
  from a series file is shown as a space, and is kept unless you change those words.

Besides a line that can't be read, these are mistakes:

- an unknown thing, detail, `Before:` scene or `Was:` panel, or a scene that's before itself
- a panel, `When:` or `Before:` with no scene above it, or a panel's line with no panel above it
- a second `Was:`, `With:` or `Says:` in a panel, one detail changed twice, or one prop handed over
  twice
- a change to a thing that isn't in `With:`, or `dies` and `destroyed` for the wrong kind of thing
- one panel claimed twice, or two that would end up in one place
- a new scene or state with no name, a number over 9999, a handover of anything but a prop, or a
  giver or taker who isn't a character
- a prop that goes to whoever gives it, unless the panel already records just that. Deleting a
  character can leave such a handover, from nobody to nobody.

**Preview** lists the mistakes, or else all that would change. A change that's replaced by another
counts as dropped. A contradiction that stays on the same thing in the same panel neither appears
nor goes, even if the panel is renumbered or the particulars differ. **Take it in** is one step of
Undo, and empties the box. If the series has changed since the preview, it shows a fresh one
instead. The box is saved in this browser, and is the same in every tab. If there's no room to save
the series, the script is in on the screen like any other edit, and its text stays in the box.

**Undo** of that step puts the script back in the box as typed text, from any screen. It replaces a
blank box or a chapter that only filled it, but leaves typed text alone, and that includes a later
script that Undo has put back. **Redo** empties the box if it has just that script, and if the
series could be saved.

## The rules, and what's proved

A *thing* is a character, a prop or a room. Its *look* is the state of each of its details, and for
a prop, its holder. It has *ended* in the panel that records its first death or destruction, and in
every later one in story order. A panel's *list* has the things that should be in it. Its *art* is
what's recorded about the inked drawing, since the page can't read a drawing or a scan.

The rules are in site/src/rules. These are proved for every story:

- **The story is in scene order.** It has each scene's panels in their own order, straight after
  those of the scenes before it, and nothing else.
- **A look comes from story order.** A detail is in the state that its latest change gave it, or
  else in its first. So a flashback never inherits later damage, and neither what happens afterward
  nor where any panel is printed makes a difference.
- **A prop has at most one holder.** It stays with whoever was last given it, and is never among
  the things that two characters are carrying.
- **A destroyed prop isn't carried.** In every later panel of the story it's left out of the things
  that a character is carrying, even if it's handed over afterward. They carry every other prop that
  they hold, so a flashback to before its end still has it. "Out of shot" has just the carried props
  that aren't in the panel.
- **A reference matches exactly.** It shows the thing with just the look that's needed, both by the
  story and in its art. The thing has ended in both panels, or in neither. Every other panel that
  lists the thing and matches is offered, once.
- **Favorites come first among references.** Within the favorites, and within the rest, the nearest
  in the story comes first, or the earlier of two that are as near.
- **Stars only reorder references.** Two stories that differ only in their stars have the same
  checklists, links and contradictions, and offer the same panels.
- **A link goes to the nearest appearance** in the chosen order, and is only missing if there's
  none. Reading order has every panel once, by chapter, page and number, and the flashbacks are just
  the panels that happen before one that's printed earlier.
- **A link only says "Same as here"** if the thing has the same look there, any inked art is
  recorded with that look, and its end doesn't come between. If the art there is wrong or lacks the
  thing, it says just that. Otherwise a link across the end says whether the thing has ended there.
- **The checklist** has a line for each detail and for a prop's holder, and each agrees with the
  look. "Since" is the panel that last changed the line.
- **"Not yet"** warns of a panel that's printed earlier but happens later. Of those, it names the
  last printed that changes the line to something else. If none does, it names the last printed that
  shows the thing with that line different by the story. It's only missing if there's neither.
- **A thing's sheet** has every appearance, under the look that the thing has there. Appearances
  before and after its end are in separate groups, and each group says whether it has ended.
- **Each contradiction that's listed is real, and none is left out,** however many there are. For
  each thing in each panel, they are: art that differs from the story or lacks the thing, a
  handover from someone who didn't have it, a detail that's changed to the state it was in, an
  appearance after its end, and a holder who died in an earlier panel. A thing that's off a panel's
  list is flagged there just if it's still in the inked art. That panel is no appearance of it, and
  no reference for it.

These edits are proved too. Each is refused only if what it names is missing, or for a reason that's
given here. A refused edit changes nothing.

- **Inking records the look that's due** for each thing in the panel, and changes nothing else,
  except to drop the star of a thing that's off the list. Correcting the art needs an inked panel
  that lists the thing, and changes only that thing's record there. Marking a thing that's off the
  list as redrawn drops only its record and its star, and going back to pencil clears only that
  panel's records and stars. Ticks and scans leave the art alone.
- **Setting or clearing a star** needs an inked panel that lists the thing, and changes only that
  star. Moving or editing a panel, recording a change and editing a thing all keep every star.
  Deleting a thing takes only its own.
- **Moving a scene or a panel only reorders the story.** It lands where it was sent, the others keep
  their order, and every panel keeps all of its art and its changes. Adding or deleting one leaves
  the others as they were, except that a deleted scene takes its panels with it.
- **Recording a change** replaces what happens to that thing in that panel. It never touches the
  art, or the state that a detail begins in.
- **Editing a panel** never changes what its art is recorded to show, so a thing that's put back has
  the art that it had. It keeps its changes too, apart from those of a thing that has left it.
  A panel can't be added or edited into another's place on the page. The check that its form makes
  passes only if the panel's scene, place, words, staging and cast are as they were when it opened.
- **Editing a thing** keeps the state that each remaining detail was drawn in, and every other
  thing's art. It's refused if a remaining detail would lose a state that's in use, or if the thing
  has changed since its form opened. A whole detail can be removed even while it's in use. Its
  changes and its record in the art then go too.
- **Deleting a thing** takes it out of every panel and its art, leaves what it held with nobody, and
  keeps all else. Art of a prop in a deleted character's hands never passes for the prop lying
  loose.

These are proved for every script that has no mistakes:

- **No script changes what any art is recorded to show.** Every panel is still there, with the art,
  stars, scan, ticks, shot and effect that it had, and any other is in pencil. The things are as
  they were, but for states that are added after the others.
- **A script goes in whole or not at all.** It's worked out on a copy of the series. The proved part
  is that taking it in gives just that copy, or changes nothing if the series has changed meanwhile.
  That the copy has all that the script says is only tested. So is the preview, but for the next
  rule.
- **The contradictions that would appear or go** are just those that one of the two series has and
  the other lacks, going by their panel, their thing and their sort.

It's also proved that the page only discards an unreadable series after a confirmation, and only
stores a scan under an id that it has just found free. So it never writes over a scan or removes one,
unless two tabs store the same id at the same moment.

The page checks that a series hangs together at every edit, and whenever one is opened. These are
proved of a series that passes:

- No two things, details, scenes or panels share an id. The proof of inking relies on that.
- No two panels are in one place.
- No panel's list, changes, handovers or ends name a thing or a state that's missing, and no art or
  star is of a missing thing.
- Whoever starts with a prop, gives it or takes it is a character.
- A panel in pencil has no stars.

The proofs stop at the rules' answers, and say nothing of a call that panics. These are only tested:

- What the screens show and draw. One test steps through the sample in both orders, and compares the
  desk with the rules at every panel.
- That the forms and buttons call the right edit with the right values, adding a thing, renaming the
  series, Undo, saving, two tabs at once, and files. That includes refusing a form for the title, a
  scene, **Change** or **As inked** if another tab has changed what it edits, and refusing a form
  whose scene has gone.
- That a tab warns of whatever it hasn't saved, and never saves over another's work. Drawn edits in
  two tabs, with and without room, are compared with a plain model in parts/unsaved.tests.
- That an opened series points to the file's scans, and that none is stored a second time. Drawn
  files whose ids clash are tried in opening_scans.tests.
- That nothing gets through while a file opens. `test/large_file.py` holds a file half open in
  Chromium, presses every screen's controls, and edits in a second tab. It also asks for a download
  while another is being made.
- That a file opens whole or not at all. Its line breaks and cuts are drawn in file_format.tests.
- What Undo and Redo do to the script's box. Drawn steps are compared with a plain model, in
  screens/script/undoing.tests.
- That the stars that are shown are the thing's own, and that an older series opens with none.
- That before Save, a panel's form names each change, handover and end that would leave with the
  things that it takes out, and that it's refused if another tab has changed those.
- That an unreadable series is kept and offered until it's discarded, and that a discard takes no
  other. This relies on Stet's storage, which sets such a text aside before it saves.
- That a chapter's own script changes nothing. It's tried after drawn edits, with drawn names and
  words that are made of quotes, commas, keywords and line breaks.
- How a script is read, which mistakes it has, where its panels and scenes land, and who its givers
  are. Drawn scripts are compared with a plain model, in rules/script/script_model.tests.
- The rest of the check that a series hangs together, and that good edits always pass it. Random
  edits are also compared with a plain replay of the story, in rules/model.tests.
- That no contradiction is listed twice, and the order of the looks on a sheet.

`slow/plant_slips.py` tries the tests themselves. It plants each slip of slow/slips.txt in a copy of
the views, and fails unless a test catches it. That takes five to ten minutes, so the gate leaves it
out.

## Where the brief was silent

- Story time is the order of the scenes, and of the panels in each, so no two panels tie. Two
  panels can't have the same chapter, page and number either.
- A change already shows in the panel that records it. One that happens out of sight goes on the
  first panel to show its result.
- The holder is part of a prop's state, and not of a character's. So a reference for Ren may show
  him with or without the lantern, and his checklist mentions what he has out of shot.
- A destroyed prop drops out of the "Also has" line from the next panel in story order. A panel
  that has the prop in it still gives its own checklist, holder included. A character's references
  may show a prop that has since been destroyed, and a dead character still gets an "Also has" line.
- Marking a panel as inked records its checklist as what was drawn, ticked or not. If the story
  changes afterward, the panel is flagged. A detail that's added later is taken to have been drawn
  in its first state.
- The sketch of an inked panel keeps a thing that's been taken off its list until that's redrawn,
  though the figures may stand in another order.
- A handover from the wrong person is flagged, and the prop still goes to whoever receives it.
- Deleting a character turns "held by them" into "held by nobody" in the story. A panel that was
  inked with the prop in their hands is flagged, and is no reference for it until it's redrawn.
- A form is refused if another tab has meanwhile changed what it edits. For **Change** and
  **As inked**, that includes the thing's details and their states. For a panel, it includes what
  happens there to the things that the form takes out.
- A flashback is any panel that happens before one that's printed earlier. After an opening that
  jumps ahead, that's everything until the story catches up. It only affects the border and labels.

## Limits

An end goes by the story alone, and isn't part of the art's record. So if a death or a destruction
is added, removed or moved after a panel was inked, that art isn't flagged as inked differently.
It's offered as a reference on whichever side of the end the story now puts it.

The browser keeps one series at a time, in about 5 MB, and 1,000 panels took 0.3 to 0.6 MB. At that
size the desk answered within a quarter of a second, and a screen that sketches every panel took up
to a second and a half. At 4,000 panels, an edit took 0.6 seconds and such a screen took 3. Those
times doubled when all 4,000 were inked with the same four things. Pressing a star takes as long as
any other edit.

A script of 95 panels was previewed in under a tenth of a second on top of the sample, in a quarter
of a second on top of 1,000 panels, and in 2.3 seconds on top of 4,000. `slow/large_script.py` times
that. The box's text counts toward the 5 MB, and isn't in a downloaded file.

An unreadable series counts toward those 5 MB until it's discarded, and twice over while it's being
set aside. If there's no room for that, it stays where it is, and the page says that edits can't be
saved. Discarding it then saves what's on the screen.

Scans are stored apart from that. One that's removed goes on taking up room until the site's data
is cleared, and so do those of a file that's canceled at the second question. A file of 200 scans
in 350 MB opened in six to ten seconds. `slow/large_backup.py` takes 440 MB of scans into a file and
back, in a few minutes. For a minute or so after it starts, Chromium may have no room to make a file
of over 500 MB, and the page then says so.

## Stet's parts

It uses the look, icons, dialog, toasts, menus, tooltips, shortcuts, MultiSelect, uploads, sortable,
zoomable, undo and code_view's field. These were left:

- data_table, since every list here is of pictures, and there's no table.
- diff_view for a script's preview, since that tells of panels and contradictions, and not of lines.
- tabs, since the screens are links that Back should retrace.
- tree_view and panes, since scenes are one level deep and the desk's columns need no resizing.
- sortable for the scenes themselves, which move by buttons, since each holds a list that's dragged.
