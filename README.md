# When We Last Saw It

A continuity browser for a manga studio. Center a panel, and it tells you how each character, prop
and room should look at that moment of the story, which finished panels you can copy from, and what
contradicts what. It runs in the browser with no server, and opens on a short sample that has three
mistakes to find.

    stet run --watch    # serves it at http://127.0.0.1:8080
    stet release        # writes site/dist, which works from any folder of a static host

It's written in Stet, whose pages are experimental. It has only been tried in Chromium.

## Using it

- **Desk** centers a panel, with a thread from each thing to its previous and next appearance, in
  story order or reading order. Tick off the checklist, and mark the panel as inked. **Change**
  records an injury, a repair, a handover or a death. **As inked** says what the art really shows.
- **Story** sets story time. Move a scene or drag a panel, and every look follows.
- **Pages** has the panels as they're printed. Each is a generated sketch until you add a scan.
- **Cast** has each thing's details, and a sheet of the looks that it goes through.
- **Contradictions** lists what can't be true, with a way to put each right.

The keys are ← and → to step, O to switch order, / to search, and Ctrl+Z or ⌘Z to undo. Work is
saved in this browser. The menu under the series' title downloads it as one file, scans included.

## The rules, and what's proved

The rules are in site/src/rules, which has no vars or views. These are proved for every story:

- **A look comes from story order.** A detail is in the state that its latest change gave it, or
  else in its first. So a flashback never inherits later damage, and neither what happens afterward
  nor where any panel is printed makes a difference.
- **A prop has at most one holder.** It stays with whoever was last given it, and is never among
  the things that two characters are carrying.
- **A destroyed prop isn't carried.** In every later panel of the story it's left out of the things
  that a character is carrying, even if it's handed over afterward. Every other prop that they hold
  is among those, so a flashback to before its end still has it.
- **A reference matches exactly.** Both its place in the story and the record of its inked art give
  the thing just the look that's needed. Every other panel that matches in that way is offered.
- **A link goes to the nearest appearance** in the chosen order, and is only missing if there's none.
- **The checklist** has a line for each detail and for a prop's holder, and each agrees with the look.
- **If no contradiction is found,** then the record of all inked art agrees with the story, every
  prop is handed over by whoever had it, and nothing appears after it has died or been destroyed.

That a series hangs together, with no repeated or dangling ids, is checked at every edit and
whenever one is opened. The rest is only tested:

- What the screens show and draw, the forms, Undo, saving, two tabs at once, and files.
- Putting the scenes' panels into one list, sorting them for reading, and finding flashbacks.
- The checklist's "since" and "not yet" notes, and the order of the references.
- That the "Also has" line lists just what a character is carrying and the panel doesn't show.
- That a story with no mistakes gets no flags, and the flags for a change that changes nothing and
  for a prop whose holder has died.
- The edits. Random ones are compared with a plain replay of the story, in rules/model.tests.

The page can't read a drawing. It knows only what has been recorded about one.

## Where the brief was silent

- Story time is the order of the scenes, and of the panels in each, so no two panels tie. Two
  panels can't have the same chapter, page and number either.
- A change already shows in the panel that records it. One that happens out of sight goes on the
  first panel to show its result.
- The holder is part of a prop's state, and not of a character's. So a reference for Ren may show
  him with or without the lantern, and his checklist mentions what he has out of shot.
- A destroyed prop drops out of the "Also has" line from the next panel in story order. A panel
  that has the prop in it still gives its own checklist, holder included, and its references.
- Marking a panel as inked records its checklist as what was drawn, ticked or not. If the story
  changes afterward, the panel is flagged. A detail that's added later is taken to have been drawn
  in its first state.
- A handover from the wrong person is flagged, and the prop still goes to whoever receives it.
- A flashback is any panel that happens before one that's printed earlier. After an opening that
  jumps ahead, that's everything until the story catches up. It only affects the border and labels.

## Limits

The browser keeps one series at a time, in about 5 MB, and 1,000 panels took about 0.3 MB. At that
size the desk answered within a quarter of a second, and a screen that sketches every panel took
about a second and a half. Scans are stored apart from that, and one that's removed goes on taking
up room until the site's data is cleared.

## Stet's parts

It uses the look, icons, dialog, toasts, menus, tooltips, shortcuts, MultiSelect, uploads, sortable,
zoomable and undo. These were left:

- data_table, since every list here is of pictures, and there's no table.
- tabs, since the screens are links that Back should retrace.
- tree_view and panes, since scenes are one level deep and the desk's columns need no resizing.
- sortable for the scenes themselves, which move by buttons, since each holds a list that's dragged.
