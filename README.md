# First Part Inspection Report

This is a form for showing that the first part made from a drawing matches that drawing. An inspector enters what the drawing requires, and then what was measured and with which gauge. The page judges each measurement, and makes a report with a section for each failure. It runs in the browser, with no server.

## Starting it

With Stet and Node 22.15 or later, run this in the project's folder, and open the address that it prints.

    stet run --watch

The page opens on an example bracket, which you can change freely. Your work is saved in this browser as you type, and *Inspections → Save to a file* makes a copy to keep or send.

## Terms

- A **requirement** is one numbered item on the drawing: a dimension, a hole, or a note that's answered and not measured. Its **callout** is its size and tolerance as the drawing writes them, such as `25 +-0.1`, `6X 6.6 +0.2/-0`, `9.9 to 10.1` or `R3 max`.
- A **place** is one of the features that a requirement covers. A callout that starts with `6X` has six places.
- A **result** is one thing that's judged. A place has one, except that a hole has two: its size and its position. A result's **verdict** is *Pass*, *Too close to call*, *Fail* or *Not measured*.
- A gauge's **uncertainty** is how far its readings may be from the truth.
- A hole's **offsets** are how far its center is, in X and in Y, from where the drawing puts it. Its **position** is twice that distance, because the tolerance is the diameter of a circle that the center has to lie in.
- **Ⓜ** beside a position tolerance means "at maximum material condition", which for a hole is its smallest size. A larger hole has more room around its bolt, so the tolerance grows by the amount that the hole is over its smallest size. That amount is the **bonus**.
- A failure's **follow-up** is its nonconformance number, its disposition, and its cause and action.
- An **attempt** is one round of measuring at a place. *Measure again* closes the current attempt and opens the next, either as *Reworked*, if the part was changed, or as *Rechecked*, if it wasn't.
- A failure **stands** when it was found in a closed attempt and still counts, because a second look doesn't change the part. An attempt that was measured wrongly can be **set aside**, and then its failures don't stand.

## A first inspection

1. Press *New inspection*, and type `Sensor plate` as the part name.
2. Press *Add requirement*. Type `Width` as the description and `25 +-0.1` as the size and tolerance, and press *Save*.
3. Press *Add requirement* again, and choose *Hole and position*. Type `Mounting holes` as the description, `2X 6.6 +0.2/-0` as the size and tolerance, and `0.2` as the position tolerance. Tick the box for the circled M, and press *Save*.
4. Go to *Gauges*, and press *Add gauge*. Type `CMM` as the name and `0.005` as the uncertainty, and press *Save*.
5. Go to *Measure*. Choose the CMM as the width's gauge, and type `25.098` as its reading. It's **too close to call**, since it's only 0.002 mm inside its limit and the gauge is good to ±0.005 mm.
6. Press *Next requirement*. At hole 1, choose the CMM as both the gauge and the position gauge, which fills them in for hole 2. Then type these readings.

   | Hole | Diameter | X offset | Y offset | Size | Position |
   |-|-|-|-|-|-|
   | 1 | `6.72` | `0.075` | `0.1` | **Pass** | **Pass**: Ø0.250 mm, of Ø0.320 mm max |
   | 2 | `6.83` | `0.075` | `0.1` | **Fail** | **Fail**: Ø0.250 mm, of Ø0.200 mm max |

   Both holes are further out of place than the drawing's Ø0.2 allows. Hole 1 passes because it's 0.12 mm over its smallest size, and has that as a bonus. Hole 2 is too large, so it earns none.
7. Press *See the report*. It says "The part doesn't conform", and "Of 5 results: 2 failed, 1 too close to call, 2 clearly passed." Each failure has a section with room for its follow-up. You can print the report, or download the results as CSV.

While you measure, Enter moves to the next reading, and what you type there replaces it. If you add a picture of the drawing under *Requirements*, you can put a numbered balloon on it for each one, by a click or with two sliders.

## Rules that must always hold

The first four are SPEC.md's.

1. Limits are compared in exact decimals.
2. Every repeated feature needs its own measurement.
3. A hole outside its size limits earns no bonus.
4. A result that's closer to a limit than its gauge's uncertainty is never a clear pass.
5. The part conforms only if every result is a clear pass. So it never conforms while a failure stands, however often that's rechecked, and whatever its disposition.
6. No reading from an earlier attempt ever helps a result to pass.
7. No recheck closes an entry that has no verdict.
8. What a closed attempt found never changes. It's lost only with its place, requirement or inspection, after a yes.
9. No edit makes a result pass on an answer to other wording, or on a gauge that never showed beside its reading.
10. Nothing is cleared without a yes, and clearing one requirement changes nothing else in the inspection.
11. A failed save never makes one tab erase another's saved work.

## The other rules

### Requirements

- A tolerance that could be misread is refused. Write an angle in decimal degrees, and not as `0°30`. Give both deviations, as in `0 +0/-0.1`, and space a range's dash evenly, since `0 -0.1` could be either. A callout with a degree sign needs degrees as its unit, and a hole's size can't be a radius.
- A count at the start of the callout or the description sets the number of places, so write a magnification later, as in `Inspect at 10X`. Before Ø or R, a count can have any spacing, but before a plain number it has to be spaced as in `2X 45° ±1°`. A chamfer or a slot, such as `2 X 45° ±1°` or `10x20 ±0.1`, is refused, so enter its sizes as two requirements.
- No two requirements share a number, and one that has closed attempts can't change between dimension, hole and note, even if the same change would drop their places.
- The page asks before it drops places that have entries or closed attempts.
- A new description takes back each current "Conforms", even one that's out of sight after a change of kind, and nothing else. Spaces at either end are no change. The page asks first, saying at how many of the places that remain, after any question about dropping places. A no to either saves nothing.

### Readings and gauges

- A reading with a comma, or with more than six decimal places, is refused and never rounded.
- A negative reading is refused just where the only limit is a maximum above zero, as for a roughness. It stays as typed, is marked as wrong, and counts as not measured. Zero is accepted, also as `-0`.
- A reading needs a gauge in its requirement's unit, and a hole's size and position each have their own. A position gauge's uncertainty is that of the position, which is twice that of the hole's center.
- A gauge doesn't show while its unit isn't the requirement's. It comes back with the unit, unless its reading or offset was typed in meanwhile.
- A gauge that you choose is filled in at the requirement's other places that show no gauge and have no reading. They follow the list until the focus leaves it, and so end up with what it shows then, even if that's none. A look at another window isn't leaving it. A place that has a reading gets a gauge only when one is chosen there.

### Verdicts

- A result that's closer to a limit than its gauge's uncertainty is too close to call, whether it's inside or outside. At exactly that distance, it's a pass or a failure. A note's "Can't tell" is too close to call.
- A hole earns a bonus only with Ⓜ, and then its position waits for its diameter. It earns none while its size failure stands, or if it's read outside its size limits, however narrowly. So its position can fail while its size is only too close to call, and the report then says to measure it again.
- A bonus is only as sure as the size that it comes from. A position passes on the bonus less the size gauge's uncertainty, and on no bonus if the size is itself too close to call. It fails when it's over its tolerance by at least its own gauge's uncertainty, even with the most bonus that the size gauge's error could have hidden. Between the two, it's too close to call.

### Measuring again

- A place can be measured again, with an optional remark, once any of its results has a verdict. Each place numbers its attempts from 1. Typing over the current one only corrects it.
- *Rechecked* is refused while any of the place's results has a reading, an offset or an answer, even a refused one, but no verdict of its own. The refusal names the result, which has to be completed or emptied. *Reworked* isn't refused for this.
- A new attempt has no readings or answer, and keeps its gauges and "Checked with". Follow-ups carry over after a recheck, and start blank after rework.
- A closed attempt keeps its readings, even those with no verdict, its gauges and limits, and the verdicts that its own readings earned then. It also keeps why it was closed, the remark, that day's date on this device, and the follow-up of each failure, including one that stood from earlier.
- A failure in a closed attempt stands until that attempt or a later one is closed as *Reworked*, or its own attempt is set aside. Until then that result fails everywhere, even if its limits are widened, and its reason gives the number and finding of the latest such attempt. Otherwise only the current attempt decides. A hole's size and position stand separately.
- Setting an attempt aside needs a reason that isn't blank. The attempt is still shown, and rework that closed it still counts. Taking that back drops the reason.
- If a position fails only because a size failure has cost it its bonus, it recovers when that failure is set aside. But once the position's own attempt has been closed as *Rechecked*, that has to be set aside too.

### Clearing a requirement

- *Clear* blanks the readings, offsets, answer and follow-ups of each place's current attempt. It keeps the gauges, "Checked with", closed attempts, and the follow-up of a failure that stands. That failure still stands, and every other result is then not measured.
- It's offered while it would blank something, even a refused reading or an entry that's out of sight. A reading of only spaces doesn't count.
- Its question names the requirement, counts the places that have something to clear, and says that any closed attempts stay. It can't be undone.
- The focus then goes to the first reading. For a note it goes to the first group of answers, where Enter does nothing.

### The report

- The counts have one for each result, however many attempts it took. "Results entered", above a requirement's places, counts only the current attempts.
- The conclusion says how many places were reworked, and earlier attempts follow the passes.
- In the CSV, each place's closed attempts come before its current one. A current row has the verdict that's counted, beside the current attempt's own figures.

### Saving, and other tabs

- A form won't save over another tab's change to the same requirement, gauge or attempt, and a yes doesn't count if the inspection changed while the question was up.
- When a save fails, the tab warns and holds its changes. Its next change, to any inspection, saves them too. Until then, the browser asks before the tab is closed.
- If another tab saves, deletes or resets that inspection first, what it did stays, and this tab shows it. This tab's version is kept as a separate inspection, marked "Recovered copy 1", and so on, in the menu and the heading, and a notice says so until it's dismissed. The copy doesn't have a picture that you added. There's no copy if the two versions are the same, or if this tab's change was to delete the inspection.
- If the browser can't read the drawing's picture, *Save to a file* leaves it out, and warns.
- A saved inspection or a file is refused if it breaks a rule that the proofs rely on, as with backward limits, an uncertainty of zero, a repeated number or a blank reason for setting aside.

## What's proved, and what's tested

### Proved

These hold for every input, for calls that return. The proofs don't rule out a panic. The files are in site/src/rules/, unless a path is given.

- **Sizes and positions get the verdicts and the bonus that the rules give,** with no rounding, and a position is never rounded down for showing (limits.stet, position.stet and wording.stet).
- **A gauge's error can't pass a bad feature or fail a good one.** What passes is within its limits, however the gauges err within their uncertainties, if a position gauge's is given for the position and not for each offset. What fails is outside them, if they err by less. That second half isn't promised for the position of a hole whose size was read outside its limits, or whose size failure stands.
- **Each result is judged by its own place's readings and gauges** (finding.stet). A size that isn't a clear pass never helps a position to pass. A new place has no verdict, and nor has a negative reading that's refused. What's typed where no gauge shows gets none from a change to the limits, the units or the list of gauges, unless a hand-made file has a gauge whose id is empty.
- **A failure stands exactly as the rules say, a recheck never cures one, and an earlier attempt never helps a pass** (attempt.stet). That covers only what had failed when the attempt was closed, and not an entry with no verdict that an older version of the page let a recheck close. A closed attempt keeps what it showed, and a new one starts as the rules say.
- **The report has every result and every closed attempt, in the drawing's order** (report.stet). Each result is under its own verdict. The part conforms just when it has requirements and every result is a clear pass, and fails just when some result fails.
- **Each change to an inspection does what the rules say, and nothing more** (inspection.stet, feature.stet, filling.stet, revising.stet and clearing.stet). That covers adding, revising or removing a requirement, making an entry, choosing or removing a gauge, measuring again, setting aside, clearing and placing a balloon. Only revising or removing a requirement can lose a closed attempt. A "Conforms" comes only by being entered, and while a failure stands, its follow-up changes only by being entered.
- **A requirement's form that's accepted gives what was read from it** (drafts.stet). Its places agree with a count that starts the callout or the description and is written as above, a radius is never taken as a diameter, and an angle is never taken as a length. A gauge's form is accepted just when it has a name and an uncertainty above zero, and gives that uncertainty and its unit.
- **The code that loses work runs only after a yes** (site/src/app.stet). That covers deleting an inspection, removing a requirement or a gauge, clearing, dropping places that have entries, taking back a "Conforms", and replacing a picture that you added.
- **A saved file leaves out the picture only with a warning,** or when the browser or the page says that there's none (site/src/transfer.stet and drawing.stet).

### Only tested

- **Reading numbers from text is only tested,** since the proofs start from the numbers. typing.tests compares the readers with a plain one that has its own code, on every text of up to four likely keys, on every one-key slip in each form of callout, and on random runs of slips.
- **So is all that the screens show, or pass to the rules.** That includes the wording, the plots, the CSV, dates, the count of reworked places, the number in a question, when *Clear* is offered, and the focus. walkthrough.tests runs the example above.
- **So is not being too strict.** The tests show that a sound requirement's form is accepted and opens again as it was, that a blank result doesn't hinder a recheck, and that the same wording keeps its "Conforms".
- **So is the rest of asking first:** that the yes was about the same thing, and that no other code removes a gauge or a picture, or clears a requirement.
- **So are saving, files and other tabs,** including rule 11, and whether the page is right that there's no picture. recovering.tests compares random runs of typing in two tabs, with storage full or not, with a plain model.

## Known limits

Datum shift, least material condition and pins aren't covered.

**These can hide a failure, or pass too easily:**

- A count in a description opens its places only at the start, as in `6X holes`. `Holes, 6X`, `(6X) holes`, `6 X 6.6 holes` and `4 x 1/4-20 holes` leave Places at 1 with no warning, so set it by hand.
- Tightening a limit doesn't judge a closed attempt again, so a reading that passed then doesn't become a failure.
- *Reworked* can't be taken back. If it's chosen by mistake, the failures end for good, even if that attempt is set aside.
- Dropping places ends their standing failures, and the question doesn't say so.
- Changing a requirement's kind or unit, or a gauge's unit, can take a current failure out of the report with no question. An entry that a change of kind has put out of sight belongs to no result, so it doesn't hinder a recheck.
- A note that's answered "Doesn't conform" is only not measured until "Checked with" is filled in, and until then the report doesn't show the answer.
- A gauge has one uncertainty, for both sizes and positions. If it's given for each axis, a position can pass too easily, so list that gauge again for positions, with twice the figure.
- A file isn't signed, so attempts that were edited or removed by hand aren't noticed.
- A version of this page from before *Measure again* ignores closed attempts, so it can call a part conforming while a failure stands, and it drops them if it saves. Reload any tab that's still open on one, and don't go back to one.

**Entering:**

- If a hole is read just outside its size limits and then rechecked as good, a position that failed for want of a bonus goes on failing until that attempt is set aside.
- An Enter too many after *Set aside* takes it back, and drops the reason.
- A mistyped date, such as 02/31 or one with a two-digit year, can become another date or be dropped, with no warning.
- Undo and then Redo after *Clear* can put a number that nobody typed in a field.

**Tabs and storage:**

- If two tabs change one inspection at the same instant, the later save wins.
- A reload can switch a tab to the inspection that another tab opened last. Inspections that were opened from the same file look alike in the heading and the menu.
- The page says how many saved inspections it couldn't read, but can't repair them. An unreadable copy of the example is replaced once the example is changed.

**Pictures:**

- A yes to replacing the picture, or to deleting the inspection, still counts if another tab has changed only the picture meanwhile. That picture is lost.
- A damaged picture is taken with no warning, and the drawing is then blank.
- Where storage is blocked, opening a file that has a picture asks "Replace the drawing?" about one that isn't there. Either answer loses the file's picture, and after *Keep* nothing warns of that, so keep the file that you opened.
- If the browser keeps inspections but fails every time that it looks for a picture, the page can't tell whether there is one, so *Save to a file* warns anyway.

**Paper, the CSV and hosting:**

- On paper, a heading can be parted from its rows, which don't show their verdict, and a tall drawing can be cut across two pages.
- A recovered copy isn't marked as one on its printed report.
- The CSV has no follow-ups, and only its file's name says which part it's for.
- The page doesn't run from a file on disk. Any static host will do.
- Stet's pages are experimental, and this one has been tried only in Chromium. A browser that allows no storage was only tried by hand.

## Working on it

    stet test           # needs Node 22.15 or later, and Chromium
    stet prove
    stet release        # writes the site to site/dist

In site/src/, rules/ has the types, the rules and the wording, with no vars or views, and views/ has the screens. The files beside app.stet hold the state: desk.stet has the open inspection, shelf.stet saves it, and drawing.stet has its picture. The page tests are there too, and share the steps in steps.tests.

A spec function or a test's plain model may look like the code that it checks. Keep them apart, so that one slip can't change both. If you change or move a type that's saved, run `stet accept` and commit saved/.

The page uses Stet's look, icons, data_table, zoomable, uploads, dialog, toasts, tabs and menus. It leaves out these parts:

- data_table's grid, since a place is a section with its own plots, and filling a block of cells would copy one reading to many features.
- data_table for closed attempts, since each is a short record with its own heading, remark and reason, and is drawn the same in a place's section and in the report.
- sortable, since the drawing's numbers set the order.
- combobox, since a plain select holds the few gauges in a unit.
- panes, since the page scrolls as one sheet.
- tooltips and shortcuts, since each verdict's reason is always in view, and Enter is the only special key.
