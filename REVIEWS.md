# Reviews

## 2027-01-09, at ccb5f92

I tried the built page in Chromium, and found two bugs. Neither is in the continuity rules or stars.

- Thirty drawn series agreed with a separate model at every panel, on looks, holders, references,
  stars, links, flashbacks and the number of contradictions.
- Some 6,600 random presses and odd names in two tabs gave no panic, and each chapter's own script
  still changed nothing.
- By hand, I tried dragging, double clicks, keys in forms, odd scripts, Undo, replacing a series and
  getting it back, scans, files cut short, an unreadable series, full storage and 9,000 panels.

### Bugs

**1. After a failed save, a tab stops saving once another tab saves, though there's room again.**

1. From the sample, star Ren in 1.2.1 in tab A.
2. In A, open a series that's too large to store. Mine was the sample with 9,700 more panels, each
   with a caption of 400 letters. A says "Your changes couldn't be saved on this device." Dismiss it.
3. In tab B, star The Heron in 1.2.2. That's saved. Close B.
4. In A, choose "Open the sample…" and Replace. Star Ren in 1.3.2, and reload.

*Right:* Ren has his star in 1.3.2, since README says that work is saved, and this series takes 12 KB.
That's what happens without step 3. Failing that, A says that step 4 wasn't saved.

*Seen:* A shows both edits of step 4 with no warning, and saves neither. The reload doesn't ask, and
the star is gone. If the notice isn't dismissed it stays up, and the edits are lost just the same.

It also happens without a large file. Fill the storage, star something in A, put 1.2.2 back to pencil
in B, and free the storage. A still shows 1.2.2 as inked, and none of its later stars or drags is
saved. A page test loses a star in the same way, with `set_storage_full`.

**2. A file that's cut or has a line break just before its scenes opens with none, and no warning.**

Download the sample. Cut the file just before `,"scenes"`, or only put a line break there, which
leaves it the same JSON. Open it, and press Replace. A cut before `,"things"` loses the cast too.

*Right:* the cut file is refused, as it was at the other places that I cut the series. The one with a
line break opens with its 24 panels, as a pretty-printed copy does.

*Seen:* it asks "Open “The Moon Lantern”?", and then saves a series with no scenes or panels in place
of the open one. Undo brings that back until a reload. Few files will break at just those places.

### For the owner to decide

I saw each of these. They may be as you want them, but each could hurt someone.

- **Should a dismissed "couldn't be saved" come back?** While there's no room, later edits fail too,
  and nothing on the page says so. A reload loses them without asking.
- **Should removing a detail warn first?** Remove Ren's Left sleeve and save. Its changes and its
  record in the art go without a word, and so does the flag on 1.4.3, which is still drawn torn.
  Removing only the state "torn" is refused. Undo reverses it.
- **Should "Mark as redrawn" keep the old scan?** Add a scan to 1.4.3, whose sleeve is wrong, and mark
  it as redrawn. In 1.4.2, "Copy from" then shows that same scan as a match.
- **Where should the form put a new panel in story time?** Add 1.2.0 to the ambush. It happens last in
  the scene, so Ren's sleeve is "torn since 1.2.3". By a script it happens first, and that's intact.
- **Should Undo of "Take it in" give the text back?** The box stays empty, so the script can't be
  corrected and tried again.
- **Should a mended unreadable series open?** The warning downloads the saved text, but "Open a series
  file" refuses a saved text even when it's whole.
- **Should "Show all" last?** It stays on when you step to the next panel with that thing, where the
  ticket has four showing at first.
- **Is 6 seconds a press too slow near the storage limit?** A tick, a star or inking took that with
  8,000 panels and 120 things (4.7 MB), and about 1 second with 4,000. At 9,000 it couldn't be saved.
- **Two limits that you've accepted are as README says.** Ink 1.2.3 with the Gray sword destroyed,
  and then remove that end: 1.2.2 offers it for the whole sword, with no flag. And a detail that's
  added later leaves every older drawing a match, whatever it shows.
