# Reviews

## 2027-01-08, at a278012

One small bug was found, and no verdict that breaks the rules.

### What was tried

All of it was in the built page, in Chromium.

- **Verdicts.** 6,000 results in the CSV, mostly within a millionth of a verdict's edge, and 214 random steps of typing, measuring again, setting aside, clearing, changing limits, reloading and reopening a file. All agreed with a separate model of README.md's rules.
- **Text.** Odd readings, callouts, descriptions and dates, and a file that was cut short.
- **Size.** 1,000 requirements, 500 holes in one, a 36 MB picture through a file and back, and readings typed as fast as a digital gauge sends them. Nothing was lost, and a key took under 60 ms.
- **Doing things twice.** Double clicks at six window sizes, an Enter too many, and two tabs, including a frozen one and one that was brought back with Back.
- **Paper and the drawing.** Printing on A4 and Letter, and placing balloons while zoomed.

Not tried: other browsers, storage that fails or is full, and an unreadable saved copy.

### Bugs

**1. A yes still counts after another tab has changed the drawing's picture, and that picture is lost.**

- **Input.** Press *New inspection*, give it picture A, and open it in a second tab. In the first tab, choose picture B, and leave "Replace the drawing?" up. In the second, choose picture C and press *Replace*. Then press *Replace* in the first.
- **The right answer.** C stays, with the notice that another tab has changed the inspection. The question was about A, and README.md says that a yes doesn't count if the inspection changed while the question was up.
- **What it did.** Both tabs show B, C is gone, and there's no notice. Likewise, a yes to "Delete this inspection?" deletes it after the other tab has changed its picture.

### For the owner to decide

Each of these was seen, and the rules allow it or don't say. The ones that could pass a bad part come first.

1. **Some counts in a description open just one place, with no warning.** `6 X 6.6 holes`, `4 x 1/4-20 holes`, `(6X) holes` and `Holes, 6X` all leave Places at 1, so one measurement would cover them all. `6X holes` gives 6.
2. **A recheck gets rid of a bad reading that had no gauge yet.** On the sensor bore, set the position gauge to none, type an X offset of 0.5, and close the attempt as *Rechecked*. With good readings and the gauge in attempt 2, the bore passes. The 0.5 is listed as "Not measured", though it's ten times what's allowed.
3. **Correcting a limit doesn't judge a closed reading again.** Read the overall length as 120.15, recheck it as 120.05, and then correct the callout to `120 ±0.1`. It passes, though the unchanged part was once read clearly over that limit.
4. ***Reworked* can't be taken back.** If it's chosen by mistake at bolt hole 4, both failures end for good, even when that attempt is set aside.
5. **Dropping places ends their standing failures, and the question doesn't say so.** Recheck bolt hole 4, and change Places to 3. It asks only "Discard what's entered for 2 places?", and then there are no failures.
6. **Two gaps that README.md names do lose a failure.** A file whose closed attempts were removed by hand opens with no warning. The version from before *Measure again* (e873a86) opens a file with a standing failure as "The part conforms".
7. **One uncertainty serves a gauge for both sizes and positions.** With the CMM at ±0.006, offsets of 0.047 and 0 are a clear pass in a Ø0.1 zone. If that ±0.006 is for each axis, the position could be Ø0.106. Only the hint in the gauge's form guards against this.
8. **Following the page's advice leaves a good hole failing.** Read bolt hole 4 as 6.801. Its position fails, and the page says to measure the size again. After *Rechecked*, with 6.79 and the same offsets, the position passes on its own but still fails, until attempt 1 is set aside.
9. ***Clear* wipes the follow-up of a failure that stays.** Recheck bolt hole 4, give its size failure the number NC-12, and clear the bolt holes. The question says that the failure stays, but NC-12 is then nowhere in the report.
10. **An Enter too many undoes *Set aside*.** Type the reason and press Enter twice. The second presses "Take back setting aside", and the reason is dropped with no question.
11. **A reload can switch a tab to another inspection.** Open a second tab on one inspection, start another in the first tab, and reload the second. It now shows the new one. That's easy to miss between copies opened from a file, which have the same name in the heading and the menu.
12. **Two tabs that save at the same instant lose one change,** with no notice, even at different holes.
13. **A damaged picture replaces a good one.** After the usual yes, a `.png` that isn't a picture is taken with no warning, and the drawing is blank.
14. **On paper, a heading can be parted from its rows,** which don't show their verdict. The example on A4 ends page 1 with "Not measured (2)". A tall drawing, 850 by 1,400 on Letter, is cut across two pages.

## 2027-01-08, at e897976

This looked where the review above didn't. Two bugs were found, and both need storage that fails. None was found while storage works.

### What was tried

All of it was in the built page, in Chromium.

- **Storage.** Full, freed again, blocked, and cleared while the page was open. A saved copy that was cut short, and a browser that was killed just after a key. In one tab, a failed save was always announced, and was made good by the next change. The unreadable copy was counted and left alone.
- **Files.** Several opened at once with a bad one among them, and 50 copies of one. A picture that was overwritten or deleted on disk after it was chosen. Control characters, emoji and slashes in the part's name, through a reload and a file.
- **Changing an earlier entry.** A requirement's kind, a note's wording, a gauge's unit, a date typed key by key, Undo and Redo, and Back to a page that had been unloaded.
- **The report.** Long notes and figures at the width of paper, and 10,000 results. Every row was drawn. At that size it opens in 5 seconds, and a key in a follow-up takes 0.6.
- **Where it runs.** Plain HTTP, a file on disk, and a very short window.

Not tried: other browsers, and touch screens.

### Bugs

**1. After one failed save, a tab later erases what another tab has saved, even a failure that stands.**

- **Input.** Make an inspection with one requirement, `25 ±0.1`, read as 25 with a gauge of ±0.005. Open it in two tabs.
  1. Fill the storage. This used DevTools' `Storage.overrideQuotaForOrigin`, and a wait of 30 seconds for it to apply.
  2. In the first tab, type a serial number. It rightly says that the browser isn't saving. Free the storage.
  3. In the second, change the reading to 25.5, and close the attempt as *Rechecked*. After a reload it still says "The part doesn't conform", so that was saved.
  4. A minute and a half later, type one letter of the inspector's name in the first tab.
- **The right answer.** The closed attempt and its failure stay, or the inspector is asked first. README.md says that a closed attempt is lost only after a yes, and excuses only two changes "at the same instant".
- **What it did.** The first tab never showed the failure. After step 4 its warning goes, the closed attempt is gone from both tabs and from storage, and the report says "The part conforms". Neither tab gives a notice, and the second never had a warning.

**2. Where storage is blocked, opening a file asks about a picture that isn't there, and *Keep* drops the file's own picture.** This one is small.

- **Input.** Give the example a picture of your own, and save it to a file. In a browser that blocks site data, open that file, answer *Keep*, and choose *Save to a file*, as the page's warning says to.
- **The right answer.** No question, since a file opens as a new inspection. The saved file has the picture, or there's a warning that it hasn't.
- **What it did.** It asks "Replace the drawing? The picture that's there now will be lost." After *Keep*, the report shows the example's bracket as the drawing, and the new file has no picture. Nothing warns of either. An inspection that didn't start from the example is asked the same, and loses its picture too. *Replace* doesn't keep the picture either, but does warn.

### For the owner to decide

Each of these was seen, and the rules allow it or don't say. The ones that could pass a bad part come first.

1. **A reworded note keeps its answer.** Change the note on burrs to "Penetrant inspect, no cracks". It passes at once, on the "Conforms" that was given for burrs.
2. **Two edits take failures out of the report with no question,** though removing a gauge or dropping a place asks. Give the sensor bore an X offset of 0.5 and change its kind to *Dimension*, and its position failure is gone. Change the bore gauge's unit to inches, and both of bolt hole 4's failures become "Not measured".
3. **A note that's answered "Doesn't conform" isn't a failure until "Checked with" is filled in.** The report and the CSV call it "Not measured", and neither shows the answer.
4. **A mistyped date becomes another date, with no warning.** On the example, typing 12/30/26 gives 2027-12-30, and 02/31 gives 2027-02-03 in the report. In a new inspection, 01/08/27 is dropped.
5. **Undo and then Redo after *Clear* enters a reading that nobody took.** Type 6.7 as bolt hole 6's diameter, clear the holes, and press Ctrl+Z twice and Ctrl+Y once. The field has 66.7, which fails. Chromium garbles a plain field in much the same way.
6. **The CSV has no follow-ups, and doesn't name the part.** Only its file name has the part's name and serial number, and nothing has the part number or revision.
7. **The page doesn't run from a file on disk.** It says "Put it on a web server", though SPEC.md asks for no server. Any static host will do, even over plain HTTP.
