# Reviews

The six bugs below have since been fixed. Of the owner's questions, a failed save now has a warning
that stays, and Undo gives a script's text back. On the rest, the owner has kept today's behavior.

## 2027-01-09, at ccb5f92

I tried the built page in Chromium, and found two bugs. Neither is in the continuity rules or stars.

- Thirty drawn series agreed with a separate model at every panel, on looks, holders, references,
  stars, links, flashbacks and the number of contradictions.
- Some 6,600 random presses and odd names in two tabs gave no panic, and each chapter's own script
  still changed nothing.
- By hand, I tried dragging, double clicks, keys in forms, odd scripts, Undo, replacing a series and
  getting it back, scans, files cut short, an unreadable series, full storage and 9,000 panels.

### Bugs

**1. After a failed save, a tab stops saving once another tab saves, though there's room again.**

1. From the sample, star Ren in 1.2.1 in tab A.
2. In A, open a series that's too large to store. Mine was the sample with 9,700 more panels, each
   with a caption of 400 letters. A says "Your changes couldn't be saved on this device." Dismiss it.
3. In tab B, star The Heron in 1.2.2. That's saved. Close B.
4. In A, choose "Open the sample…" and Replace. Star Ren in 1.3.2, and reload.

*Right:* Ren has his star in 1.3.2, since README says that work is saved, and this series takes 12 KB.
That's what happens without step 3. Failing that, A says that step 4 wasn't saved.

*Seen:* A shows both edits of step 4 with no warning, and saves neither. The reload doesn't ask, and
the star is gone. If the notice isn't dismissed it stays up, and the edits are lost just the same.

It also happens without a large file. Fill the storage, star something in A, put 1.2.2 back to pencil
in B, and free the storage. A still shows 1.2.2 as inked, and none of its later stars or drags is
saved. A page test loses a star in the same way, with `set_storage_full`.

**2. A file that's cut or has a line break just before its scenes opens with none, and no warning.**

Download the sample. Cut the file just before `,"scenes"`, or only put a line break there, which
leaves it the same JSON. Open it, and press Replace. A cut before `,"things"` loses the cast too.

*Right:* the cut file is refused, as it was at the other places that I cut the series. The one with a
line break opens with its 24 panels, as a pretty-printed copy does.

*Seen:* it asks "Open “The Moon Lantern”?", and then saves a series with no scenes or panels in place
of the open one. Undo brings that back until a reload. Few files will break at just those places.

### For the owner to decide

I saw each of these. They may be as you want them, but each could hurt someone.

- **Should a dismissed "couldn't be saved" come back?** While there's no room, later edits fail too,
  and nothing on the page says so. A reload loses them without asking.
- **Should removing a detail warn first?** Remove Ren's Left sleeve and save. Its changes and its
  record in the art go without a word, and so does the flag on 1.4.3, which is still drawn torn.
  Removing only the state "torn" is refused. Undo reverses it.
- **Should "Mark as redrawn" keep the old scan?** Add a scan to 1.4.3, whose sleeve is wrong, and mark
  it as redrawn. In 1.4.2, "Copy from" then shows that same scan as a match.
- **Where should the form put a new panel in story time?** Add 1.2.0 to the ambush. It happens last in
  the scene, so Ren's sleeve is "torn since 1.2.3". By a script it happens first, and that's intact.
- **Should Undo of "Take it in" give the text back?** The box stays empty, so the script can't be
  corrected and tried again.
- **Should a mended unreadable series open?** The warning downloads the saved text, but "Open a series
  file" refuses a saved text even when it's whole.
- **Should "Show all" last?** It stays on when you step to the next panel with that thing, where the
  ticket has four showing at first.
- **Is 6 seconds a press too slow near the storage limit?** A tick, a star or inking took that with
  8,000 panels and 120 things (4.7 MB), and about 1 second with 4,000. At 9,000 it couldn't be saved.
- **Two limits that you've accepted are as README says.** Ink 1.2.3 with the Gray sword destroyed,
  and then remove that end: 1.2.2 offers it for the whole sword, with no flag. And a detail that's
  added later leaves every older drawing a match, whatever it shows.

## 2027-01-09, a second review, at 2751ef6

I tried the released page in Chromium where the review above didn't, and found four more bugs, all in
series files. The code hasn't changed since that review, so its two are still open.

These gave no fault:

- Killing the browser just after a star, a scan and typing in the Script box. Blocked storage, no
  room for a scan, and going Back to a tab after another had saved.
- Japanese input, pasted scripts, huge numbers in scripts and forms, held keys, Ctrl+Z in a form, and
  a drag while another tab moves or deletes a scene.
- Search and 110 edits at 2,375 panels, 285 print-size scans, and windows down to 390 pixels wide.
- A file with a byte order mark, CRLF or sorted keys, and 700 MB that isn't a series.

### Bugs

**1. Opening a file with a damaged scan destroys the browser's good copy, and Undo doesn't restore it.**

1. From the sample, add a PNG scan to 1.4.2, and download the series. Then mark 1.4.2 as inked.
2. In the file, change the 31st letter after `"bytes":"` to another letter. It's still valid JSON.
3. Open that file, and press Replace. Press Undo, and reload.

*Right:* Undo gives back the series as it was, with its good scan. README also says that the page
says so if a scan can't be restored from a file, as it does when the file is cut short.

*Seen:* there's no warning. After Undo the panel is inked again and still shows its scan, but after
the reload that's a broken picture. The next download lacks the good scan too, without a warning.
Such damage is rare, but it takes the one good copy.

**2. A file that's still opening replaces a series that was started afterward, without asking.**

1. Open a file with many scans, and press Replace. Mine had 285, in 520 MB, and took 13 seconds. The
   old series stays on the screen meanwhile, with no sign that anything is happening.
2. In that time, choose "Start a new series…" and Replace, and add a scene called "Mine".
3. Wait, and reload.

*Right:* the later choice stands, or the page holds off edits until the file is in, or it asks again.
The question in step 1 only named "The Moon Lantern" as what would be replaced.

*Seen:* the new series and its scene are saved, and ten seconds later the file takes their place with
no message. Undo brings them back, but after the reload they're gone.

**3. A download that's asked for while another is being made is dropped, so the file lacks edits.**

With that series open, choose "Download this series". Nothing shows for 13 seconds. In that time,
star something in 1.1.1, and choose "Download this series" again.

*Right:* a file has the star, which was set before the last press, or the page says that it's still
making the earlier file.

*Seen:* one file arrives, after the second press, so it passes for the answer to that. It has no star,
and the page says nothing.

**4. A scan that a file restores doesn't show on the panel that's centered.**

Add a scan to 1.4.2, and download the series. In another browser, open a copy that's cut short in the
scan's line, which rightly warns that the scan couldn't be restored. Then open the whole file.

*Right:* 1.4.2 shows its scan.

*Seen:* it goes on showing the sketch, as if this file had failed too, though Zoom has the scan.
Stepping away and back, or a reload, shows it. Nothing is lost.

### For the owner to decide

- **Should deleting a scene ask first?** "Delete scene" takes the ambush's six panels at one press,
  and says "Undo reverses that." One tick in another tab then empties Undo, while that message is
  still up. README doesn't say that another tab's edit ends Undo.
- **Should a scan that can't be shown be refused?** A file named .png that isn't one takes the place
  of a good scan with no warning, and the panel is then a broken picture.
- **Should a missing scan be marked?** After the warning on opening a file, its panel shows the sketch
  with "New scan" and "Remove". The warning doesn't say which panels those are.
- **Should a sketch show a second room?** Add the Workshop to 1.2.1, and ink it again. In 1.1.2, the
  Workshop's "Copy from" and its "Same as here" link then show a picture of Willow Bridge alone.
- **Should inking again clear a flag unasked?** Put 1.4.3 back to pencil, and mark it as inked with
  nothing ticked. Its wrong sleeve is forgotten, as README says, and it's Ren's first reference in 1.4.2.
- **Should two copies on one host share a series?** With the page in folders a/ and b/, starting a new
  series in b/ replaces the one that's open in a/.
- **Should a long title be shortened in the file's name?** With 80 Japanese letters, headless Chromium
  canceled the download, and the page said nothing. With 78 it worked. A browser with a window may
  ask for another name, which I didn't try.
