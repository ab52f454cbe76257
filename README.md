# When We Last Saw It

This is a continuity browser for a manga studio. You center a panel, and it tells you how each
character, prop and room should look at that moment of the story, which finished panels you can copy
from, and what contradicts what. It runs in the browser, with no server.

To start it, run this and go to http://127.0.0.1:8080.

    stet run --watch

It opens on a short sample, which has three mistakes to find. To put it on a static host, run
`stet release`, and copy site/dist to any folder there.

## An example: is Ren's sleeve torn yet?

Say that you're an assistant who has to ink 1.4.2, which is chapter 1, page 4, panel 2 of the
sample. Readers saw Ren's sleeve torn two pages ago, but this panel is a flashback.

1. Choose **Pages**, and click panel 1.4.2. The desk centers it, and marks it "Flashback".
2. Find Ren in the drawing checklist. His first line is "Left sleeve intact", and under it is the
   warning "Not torn yet. The reader saw that in 1.2.3, but it happens later."
3. Under "Copy from", his card offers 2.4.1, 2.2.2, 1.1.2 and 1.1.3, which are inked with just that
   look. Click 2.4.1 to see it large, and then press the browser's Back button.
4. Draw the sleeve whole, and tick "Left sleeve intact". The checklist says "1 of 7 ticked".
5. Press **Mark as inked**. The checklist now says "Inked", and other panels in which Ren has that
   look can offer 1.4.2 to copy from.

## The screens

- **Desk** centers a panel. It has the panel's checklist, and a thread from each thing to its
  previous and next appearance. **Change** records an injury, a repair, a handover or a death, and
  **As inked** says what the art really shows.
- **Story** sets story time. When you move a scene or drag a panel, every look follows.
- **Pages** has the panels as they're printed. Each is a generated sketch until you add a scan.
- **Script** takes a whole chapter as text, or gives you one to revise.
- **Cast** has each thing's details, and a sheet of the looks that it goes through.
- **Contradictions** lists what can't be true, with a way to put each right.

The keys are ← and → to step, O to switch between story order and reading order, / to search, and
Ctrl+Z or ⌘Z to undo. The menu under the series' title downloads it as one file, scans included, and
the folder button beside that opens such a file.

## Words

A *thing* is a character, a prop or a room. Its *look* is the state of each of its details, and for
a prop, its holder. It has *ended* in the panel that records its first death or destruction, and in
every later one in story order. A panel's *place* is its chapter, page and number, as in 1.4.2, and
its *list* has the things that should be in it. Its *art* is what's recorded about the inked
drawing, since the page can't read a drawing or a scan. A *reference* is a panel that's offered
under "Copy from".

A rule that's *proved* holds for every series. The proofs stop at the rules' answers, and say
nothing of a call that panics. So it's only tested that the screens show those answers, and that the
forms and buttons make the right edit with the right values.

## The rules that must always hold

The first three are from the brief, SPEC.md.

1. **A thing's look comes from story order.** A detail is in the state that its latest change gave
   it, or else in its first. So a flashback never inherits later damage, and neither what happens
   afterward nor where any panel is printed makes a difference. This is proved.
2. **A prop has at most one holder at a time.** It stays with whoever was last given it, and is
   never among the things that two characters are carrying. This is proved.
3. **A reference matches exactly,** even if it's a favorite. It shows the thing with just the look
   that's needed, both by the story and in its art. The thing has ended in both panels, or in
   neither. Every other panel that lists the thing and matches is offered, once. This is proved.
4. **A star only reorders the references.** It changes no checklist, link, contradiction or record
   of any art, and the same panels are offered. This is proved.
5. **Taking in a chapter's own script, unedited, changes nothing.** This is only tested.
6. **A script goes in whole and just as previewed, or not at all.** It's worked out on a copy of the
   series. It's proved that taking it in gives just that copy, or changes nothing if the series has
   changed meanwhile. It's only tested that the copy has all that the script says, and that the
   preview describes it.
7. **No script changes what any art is recorded to show.** Every panel is still there, with the art,
   stars, scan, ticks, shot and effect that it had, and any new one is in pencil. The things are as
   they were, but for states that are added after the others. This is proved.
8. **A tab never shows an edit that isn't saved without saying so.** This is only tested.
9. **A file opens with all of its cast and panels, or changes nothing.** This is only tested.
10. **Opening a file and then pressing Undo gives back the series as it was,** with every scan byte
    for byte. It's proved that the page only stores a scan under an id that it has just found free.
    So it never writes over a scan or removes one, unless two tabs store the same id at the same
    moment. The rest is only tested.

## The other rules

Here, "(proved)" covers all that comes before it in that rule. Nothing else is proved unless it says
so.

### Story time and looks

- **Story time is the order of the scenes,** and of the panels in each. The story has each scene's
  panels straight after those of the scenes before it, and nothing else, so no two panels tie
  (proved).
- **Reading order** has every panel once, by chapter, page and number. A flashback is any panel that
  happens before one that's printed earlier (proved). After an opening that jumps ahead, that's
  everything until the story catches up. It only affects the border and the labels.
- **A change already shows in the panel that records it.** One that happens out of sight goes on the
  first panel to show its result.
- **The holder is part of a prop's look,** and not of a character's. So a reference for Ren may show
  him with or without the lantern, or with a prop that has since been destroyed.
- **A character carries every prop that they hold, until it's destroyed.** It's left out from the
  next panel of the story on, even if it's handed over afterward, and a flashback to before its end
  still has it. "Also has, out of shot" lists just the carried props that aren't in the panel
  (proved). A dead character still gets that line, and a panel that has the destroyed prop in it
  still gives its checklist, holder included.

### What the page tells you

- **The checklist** has a line for each detail and for a prop's holder, and each agrees with the
  look. "Since" is the panel that last changed the line (proved).
- **"Not yet"** warns of a panel that's printed earlier but happens later. Of those, it names the
  last printed that changes the line to something else. If none does, it names the last printed that
  shows the thing with that line different by the story. It's only missing if there's neither
  (proved).
- **"Copy from"** has the thing's favorites first, and then the others. In each group the nearest in
  the story comes first, or the earlier of two that are as near (proved). It shows four until you
  press "Show all", which stays on while you step through panels that have that thing.
- **A link goes to the nearest appearance** in the chosen order, and is only missing if there's none
  (proved).
- **A link only says "Same as here"** if the thing has the same look there, any inked art is
  recorded with that look, and its end doesn't come between. If the art there is wrong or lacks the
  thing, it says just that. Otherwise a link across the end says whether the thing has ended there
  (proved).
- **A thing's sheet** has every appearance, under the look that the thing has there. A new look
  starts at the thing's end, and each says whether the thing has ended (proved). The looks are in
  story order, and those from the end on are marked "Dead" or "Destroyed".
- **Each contradiction that's listed is real, and none is left out,** however many there are. That's
  proved, and it's only tested that none is listed twice. A thing is flagged in a panel for each of
  these:
  - Its art differs from the story, or lacks the thing.
  - It's handed over by someone who didn't have it. The prop still goes to whoever receives it.
  - One of its details is changed to the state that it was in.
  - It appears after its end, or its holder died in an earlier panel.
  - It's off the panel's list, but is "Still in the inked art". That's all that it's flagged for
    there, and the panel is no appearance of it.

### Art and stars

Of each proved edit here and in the next section, it's also proved that it's only refused if what it
names is missing, or for a reason that's given with it. A refused edit changes nothing.

- **Inking records the look that's due** for each thing in the panel, ticked or not. It changes
  nothing else, except to drop the star of a thing that's off the list (proved). If the story
  changes afterward, the panel is flagged.
- **Going back to pencil** clears only that panel's art and stars (proved). So inking it again
  doesn't bring the stars back, and forgets any mistake in the old art without asking.
- **Correcting the art** needs an inked panel that lists the thing. It changes only that thing's
  record there, and keeps its star (proved). **As inked** and "Mark as redrawn" both do that.
- **Marking a thing that's off the list as redrawn** drops only its record and its star (proved).
  It's flagged until you do that, put it back or go back to pencil. The sketch keeps it until it's
  redrawn, though the figures may stand in another order.
- **"Mark as redrawn" keeps the panel's old scan,** so "Copy from" shows that until you replace it.
- **Ticks and scans** leave the art alone (proved).
- **A star makes one drawing of one thing a favorite.** Setting or clearing it needs an inked panel
  that lists the thing, and changes only that star. Moving or editing a panel, recording a change
  and editing a thing all keep every star (proved).
- **The star is on the thing's card.** A favorite also has a small one under "Copy from", and on the
  thing's sheet even while its art is wrong. A thing that's off a panel's list shows no star there,
  and has it again if it's put back.
- **Stars are saved with the series,** and an older series opens with none.

### Scenes, panels and the cast

- **Moving a scene or a panel only reorders the story.** It lands where it was sent, the others keep
  their order, and every panel keeps all of its art and its changes (proved).
- **Adding or deleting a scene or a panel** leaves the others as they were, except that a deleted
  scene takes its panels with it. A panel that's added by its form happens last in its scene,
  wherever it's printed (proved). Deleting a scene doesn't ask first.
- **Editing a panel** never changes what its art is recorded to show, so a thing that's put back has
  the art that it had. It keeps its changes too, apart from those of a thing that has left it
  (proved). Before Save, the form names each change, handover and end that would leave.
- **Recording a change** replaces what happens to that thing in that panel. It never touches the
  art, or the state that a detail begins in (proved).
- **A state that's added** to a detail is sketched as a tear, until you choose another mark.
- **Editing a thing** keeps the state that each remaining detail was drawn in, and every other
  thing's art. It's refused if a remaining detail would lose a state that's in use. A detail that's
  added is taken to have been drawn in its first state (proved). So every older drawing stays a
  match, whatever it shows.
- **A whole detail can be removed** even while it's in use, and its changes and its record in the
  art go too (proved). The page doesn't warn of that, and any flag on that detail goes with them.
- **Deleting a thing** takes it out of every panel and its art, with its own stars. It leaves what
  it held with nobody, and keeps all else. Art of a prop in a deleted character's hands never passes
  for the prop lying loose (proved). So that panel is flagged, and is no reference for the prop
  until it's redrawn.
- **A series has to hang together.** The page checks that at every edit, and whenever a series is
  opened. The check has more to it, but these are proved of a series that passes:
  - No two things, details, scenes or panels share an id. The proof of inking relies on that.
  - No two panels are in one place. Adding or editing a panel into another's place is refused, which
    is proved too.
  - No panel's list, changes, handovers or ends name a thing or a state that's missing, and no art
    or star is of a missing thing.
  - Whoever starts with a prop, gives it or takes it is a character.
  - A panel in pencil has no stars.

### Scripts

This script has every kind of line, to show how each is written.

    Scene: The road north
    When: Two days later
    Before: The shrine steps

    3.1.1 Ren takes the lantern.
    Was: 2.1.3
    With: Ren, Mio, Moon lantern, Gray sword, Workshop
    Says: My turn.
    - Ren: Cheek = scarred
    - Moon lantern: to Ren
    - Gray sword: from Ren to nobody
    - Mio: dies
    - Workshop: destroyed

- **`Scene:`** names the scene of the panels below it, and may come again later. An unknown title
  makes a new scene, last in the story. `When:` sets its label, which an empty `When:` clears. If
  there are several, the last counts. `Before:` moves it to just before another scene, which may be
  new anywhere in the script. The moves are made in the order that they're written.
- **A place** begins a new panel. With `Was:`, it's the panel that has that place before the script
  goes in, and all that rule 7 doesn't keep becomes what the script says. A panel's lines may come
  in any order.
- **A panel that joins a scene** happens straight after the one there that's printed last before it,
  or first if there's none. That goes by the scenes and places that they all end up with.
- **Without `from`,** the giver is whoever has the prop by story order, once the whole script is in.
  Neither the giver nor the taker has to be in `With:`.
- **An unknown state** is added to its detail.
- **Case, blank lines and indents** don't count, and no name or title is ever respelled.
- **Quotes** go round a name that has a comma, a colon, `=`, a quote or the word "to" in it, and a
  quote inside them is doubled: `"Mio, ""the fox"""`. A bare `nobody` in a handover is no one, so a
  character of that name is `"nobody"`. A title or a state only needs quotes if it begins with one.
- **Two scenes with one title** are `"Two strays" #1` and `"Two strays" #2`, counted in story order
  before the script goes in. The title alone is then a mistake. If a series file has two things,
  details or states with one name, they're numbered likewise, in the order that they were added.
- **What happens, `Says:` and `When:`** are taken as they're written, quotes and all. A line break
  from a series file is shown as a space, and is kept unless you change those words.

Besides a line that can't be read, these are mistakes:

- The script names an unknown thing, detail, `Before:` scene or `Was:` panel, or puts a scene before
  itself.
- A panel, `When:` or `Before:` has no scene above it, or a panel's line has no panel above it.
- A panel has a second `Was:`, `With:` or `Says:`, changes one detail twice, or hands one prop over
  twice.
- A change is to a thing that isn't in `With:`, or `dies` or `destroyed` is said of the wrong kind
  of thing.
- One panel is claimed twice, or two would end up in one place.
- A new scene or state has no name, or a number is over 9999.
- Anything but a prop is handed over, or a giver or taker isn't a character.
- A prop goes to whoever gives it, unless the panel already records just that. Deleting a character
  can leave such a handover, from nobody to nobody.

A script is previewed, and then taken in:

- **Preview** lists the mistakes, or else all that would change. A change that's replaced by another
  counts as dropped.
- **The contradictions that would appear or go** are just those that one of the two series has and
  the other lacks, going by their panel, their thing and their sort (proved). So one that stays
  neither appears nor goes, even if its panel is renumbered or the particulars differ.
- **Take it in** empties the box. If the series has changed since the preview, it shows a fresh one
  instead. If there's no room to save the series, the script is in on the screen like any other
  edit, and its text stays in the box.

### Undo

- **Undo goes back 100 steps.** Each edit that changes something is one step, and that includes
  pressing a star and taking in a script. Opening a file is a step even if the file is just like the
  series.
- **Another tab's edit ends Undo and Redo,** and so do a reload and going on from the saved series.
  That's so even while a message says "Undo reverses that."
- **Undo of a script** puts it back in the box as typed text, from any screen. It replaces a blank
  box or a chapter that only filled it, but leaves typed text alone, and that includes a later
  script that Undo has put back.
- **Redo of a script** empties the box if it has just that script, and if the series could be saved.

### Saving, and other tabs

- **The series and the script's box are saved in this browser,** and are the same in every tab.
- **If there's no room,** a warning stays under the bar on every screen, and can't be dismissed.
  Once there's room, the next edit saves everything. The series and the box each have their own
  warning.
- **If another tab has saved meanwhile,** the warning says so, and this tab saves nothing over that.
  It offers to download this tab's series or script, or to go on from the saved one, which drops the
  unsaved edits at one press.
- **A form is refused if another tab has changed or deleted what it edits** since it opened. For
  **Change** and **As inked**, that includes the thing's details and their states. For a panel, it's
  the scene, place, words, staging and list, and what happens there to the things that the form
  leaves out. The checks for a panel and for a thing are proved, and the others are only tested.
- **If the saved series can't be read,** the page shows the sample, and a warning that offers the
  saved text as a download, exactly as it was. Each such text has its own warning, which stays until
  you discard it, and a discard takes no other. This relies on Stet's storage, which sets such a
  text aside before it saves. It's proved that a discard only comes after a confirmation.

### Files

- **A download has the series as it was at the press,** even if it has to wait for an earlier one.
  If a scan can't be put in the file, the page says so.
- **A file that's cut** anywhere before its scans begin is refused. One that's cut among them opens
  with those before the cut. Line breaks make no difference, wherever JSON allows one.
- **From Replace until the file is in,** a dialog says that it's opening, and that tab takes no
  edit, Undo or other replacement. If another tab changes the series meanwhile, the page asks again,
  as often as that happens. Cancel keeps that tab's work.
- **The series that's opened has the file's scans,** damaged or not. A scan that the browser already
  has takes no more room, whatever its id in the file.
- **If the file lacks a scan, or one can't be restored,** the page warns of how many, but not of
  which. The panel shows any scan that the browser has under that id. Otherwise it shows its sketch
  with no mark, and still offers "New scan" and "Remove".

## Limits

The page has only been tried in Chromium, and Stet's pages are experimental.

- **An end isn't part of the art's record,** since it goes by the story alone. So if a death or a
  destruction is added, removed or moved after a panel was inked, that art isn't flagged as inked
  differently. It's offered as a reference on whichever side of the end the story now puts it.
- **A sketch shows only one room.** So a reference or a link for a panel's second room has a picture
  of the first.
- **A scan is only checked by its file's type.** A file that's named .png and isn't one takes the
  place of a good scan with no warning, and the panel is then a broken picture.
- **The download of an unreadable series isn't a series file.** "Open a series file" refuses it,
  even once it has been mended.
- **A download is named after the whole title.** With a title of 80 Japanese letters, headless
  Chromium canceled it, and the page said nothing. With 78 it worked.
- **The browser keeps one series for each host.** Two copies of the page in different folders share
  it, so starting a new series in one replaces it in the other.
- **The series has about 5 MB,** and 1,000 panels took 0.3 to 0.6 MB. With 120 things, 8,000 panels
  took 4.7 MB, and 9,000 couldn't be saved. The box's text counts toward the 5 MB, and isn't in a
  downloaded file.
- **An unreadable series counts toward the 5 MB** until it's discarded, and twice over while it's
  being set aside. If there's no room for that, it stays where it is, and the page says that edits
  can't be saved. Discarding it then saves what's on the screen.
- **Scans are stored apart from that, and never freed.** One that's removed goes on taking up room
  until the site's data is cleared, and so do those of a file that's canceled at the second
  question.
- **A large series is slow.** At 1,000 panels the desk answered within a quarter of a second, and a
  screen that sketches every panel took up to a second and a half. At 4,000, an edit took 0.6
  seconds and such a screen took 3, and those times doubled when all were inked with the same four
  things. At 8,000 with 120 things, an edit took 6 seconds. A tick or a star takes as long as any
  other edit.
- **A script is slow on a large series too.** A script of 95 panels was previewed in under a tenth
  of a second on the sample, in a quarter of a second on 1,000 panels, and in 2.3 seconds on 4,000.
- **A large file takes a while.** One of 200 scans in 350 MB opened in six to ten seconds. For a
  minute or so after it starts, Chromium may have no room to make a file of over 500 MB, and the
  page then says so.

## For programmers

The page is written in Stet, and AGENTS.md says how to learn that. Its code is in site/src.

| Where | What it has |
|-|-|
| app.stet | The page, and the claims about what may write to storage |
| rules/ | The saved types (series.stet), the rules and the edits, with their claims. Nothing here has a var or a view. |
| rules/script/ | How a script is read, worked out and written |
| studio.stet | The open series. Every change to it goes through here. |
| continuity.stet | The story and the contradictions that are worked out from it |
| undoing.stet | Undo and Redo |
| script_box.stet, saving.stet, unreadable_texts.stet | The box's text, saves that fail, and texts that can't be read |
| series_file.stet, opening.stet, file_format.stet | Downloading a file, opening one, and its layout |
| scans.stet, opening_scans.stet | The stored scans, and those that a file brings |
| screens/, forms/, parts/, art/ | The views, and the sketches that they draw |
| sample/ | The sample series |

Tests are beside their code, in .tests files, and the page tests share the steps in steps.tests. A
change has to pass the first two of these, which take about ten minutes. The others are too slow for
that, so run them when you change what they try.

    stet prove --thorough
    stet test --thorough --scripts
    slow/plant_slips.py     # fails unless a test catches each slip of slow/slips.txt
    slow/large_script.py    # times a script of 4,000 panels, and a chapter on top of it
    slow/large_backup.py    # takes 440 MB of scans into a file and back

These tests do the most for what isn't proved:

- screens/desk/walk.tests steps through the sample in both orders, and compares the desk with the
  rules at every panel.
- rules/model.tests compares random edits with a plain replay of the story, and checks that the
  series still hangs together.
- rules/script/script_model.tests compares drawn scripts with a plain model. writing.tests, beside
  it, tries a chapter's own script after drawn edits, with names and words that are made of quotes,
  commas, keywords and line breaks.
- parts/unsaved.tests compares drawn edits in two tabs, with and without room, with a plain model.
  parts/unreadable.tests does the same for unreadable texts, and screens/script/undoing.tests for
  what Undo and Redo do to the box.
- file_format.tests draws a file's line breaks and cuts, and opening_scans.tests draws files whose
  scans' ids clash.
- test/large_file.py, at the project's top, holds a file half open in Chromium, presses every
  screen's controls, and edits in a second tab. It also asks for a download while another is being
  made.

### Stet's parts

The page uses the look, icons, dialog, toasts, menus, tooltips, shortcuts, MultiSelect, uploads,
sortable, zoomable and code_view's field. It leaves these:

- data_table doesn't fit, since every list here is of pictures, and there's no table.
- diff_view doesn't fit a script's preview, which tells of panels and contradictions, and not of
  lines.
- tabs don't fit the screens, which are links that Back should retrace.
- tree_view and panes aren't needed, since scenes are one level deep and the desk's columns need no
  resizing.
- sortable doesn't move the scenes themselves, since each holds a list that's dragged. They move by
  buttons.
- undo keeps whole versions, and has no place for the script that belongs to the step between two.
