# First Part Inspection Report

A form for showing that the first part made from a drawing matches it. It runs in the browser with no server, and opens on an example bracket that you can change freely.

1. **Requirements.** Press *New inspection*, and add each dimension, hole and note. Type a tolerance as the drawing has it: `25 +-0.1`, `6X 6.6 +0.2/-0`, `9.9 to 10.1` or `R3 max`. If you add a picture of the drawing, you can put a numbered balloon on each one, by a click or with two sliders.
2. **Gauges.** List the gauges, each with its uncertainty.
3. **Measure.** Each place has its own section. A hole takes its diameter, and how far its center is from its true position in X and Y. Enter moves to the next reading, and what you type there replaces it. After rework, or for a second look, press *Measure again*, which keeps what was found before. If a requirement's readings all have to go, press *Clear*.
4. **Report.** Each failure has a section, with room for what's to be done about it, and earlier attempts follow the passes. Print it, or download the results as CSV.

Work is saved in this browser as you type. *Inspections → Save to a file* makes a copy to keep or send. If the browser can't read the drawing's picture, the file is saved without it, and you're warned.

## The rules

- **Limits are compared in exact decimals,** of up to six places. A reading with more places, or with a comma, is refused and never rounded.
- **A negative reading is refused where the only limit is a maximum above zero,** as for a roughness or a runout. It stays as typed, is marked as wrong, and counts as not measured. Zero is accepted, also as `-0`. A signed reading needs both limits. A maximum of zero or less, a minimum alone and a hole's readings take either sign.
- **A tolerance that could be misread is refused.** Write an angle in decimal degrees, and not as `0°30`. Give both deviations, as in `0 +0/-0.1`, and space a range's dash evenly, since `0 -0.1` could be either. A callout with a degree sign needs degrees as its unit, and a hole's size can't be a radius.
- **An X between two plain numbers is a count only as in `2X 45° ±1°`.** A chamfer or a slot, such as `2 X 45° ±1°` or `10x20 ±0.1`, is refused: enter its two sizes as two requirements. Before Ø or R, a count can have any spacing.
- **Every repeated feature needs its own measurement,** with a gauge in the requirement's unit. A count at the start of the callout or the description sets the number of places, so write a magnification later, as in `Inspect at 10X`.
- **A gauge that you choose is filled in for the requirement's places that show no gauge and have no reading,** whatever gauge they once had. They follow the list until the focus leaves it, so they end up with the gauge that's showing then, or with none. A look at another window isn't leaving the list. Coming back to it later leaves alone the places that have a gauge. A place that has a reading needs its gauge chosen by hand, and a reading is never filled in.
- **A result that's closer to a limit than its gauge's uncertainty is too close to call,** whether it's just inside or just outside. At exactly that distance, it's a pass or a failure.
- **A hole's position** is twice its center's distance from true. Where the drawing has Ⓜ, its tolerance grows by the amount that the hole is over its minimum size.
- **A position gauge's uncertainty is that of the position,** which is a diameter. The gauge's form says to enter twice the uncertainty of the hole's center.
- **A hole that's read outside its size limits earns no bonus,** however narrowly. So its position can fail while its size is only too close to call, and the report then says to measure it again.
- **A bonus is only as sure as the size that it comes from.** A position passes on the bonus less the size gauge's uncertainty, and on no bonus if the size is itself too close to call.
- **A position fails** when it's over its tolerance by at least its gauge's uncertainty, even with the most bonus that the size gauge's error could have hidden. Between a pass and that, it's too close to call. A size that's read outside its limits, however narrowly, has no bonus here either.
- **The part conforms only if every result is a clear pass.** A note's "Can't tell" is too close to call, and no disposition turns a failure into a pass.

### Changing a requirement or a gauge

This must always hold:

- **No edit makes a result pass on an answer to other wording, or on a gauge that never showed beside its reading.**

The other rules are:

- **Changing a description takes back each current "Conforms",** even one that's out of sight after a change of kind. Other answers, "Checked with" and closed attempts stay. Spaces at either end are no change.
- **If there are any, it asks first, saying at how many places.** Declining saves nothing. Places that the same change drops are asked about first, and aren't counted again.
- **A reading or an offset that's typed where no gauge shows has none until one is chosen at that place.** A gauge doesn't show while its unit isn't the requirement's. Readings that weren't typed in meanwhile get their gauge back with the unit. A hole's size and position each go by their own gauge.

### Measuring again

These must always hold:

- **The part never conforms while a failure stands,** however often it's rechecked.
- **What a closed attempt found never changes,** and is lost only with its place, requirement or inspection, after a yes.
- **No reading from an earlier attempt ever helps a result to pass.**
- **No recheck closes an entry that has no verdict.**

The other rules are:

- **A place where any result has a verdict can be measured again,** as *Reworked* or *Rechecked*, with an optional remark. That closes its current attempt for good, and opens the next. Each place numbers its attempts from 1. Typing over the current attempt just corrects it.
- ***Rechecked* is refused while any of the place's results has a reading, an offset or an answer, even a refused one, but no verdict of its own.** The refusal names the result, which has to be completed or emptied. One with nothing entered doesn't hinder it, and nothing hinders *Reworked*.
- **A new attempt has no readings or answer.** Its gauges and "Checked with" stay. A failure's nonconformance number, disposition and cause carry over after a recheck, and start blank after rework.
- **A closed attempt keeps what it showed:** its readings, gauges and limits, the verdicts that its own readings earned then, and each failure's follow-up, along with why it was closed, the remark and that day's date on this device. That includes a reworked reading that had no verdict yet, and the follow-up of a failure that stood from an earlier attempt.
- **Closed attempts count as entries when places are dropped.** A requirement that has any can't change between dimension, hole and note, even if the same change would drop their places.
- **A failure in a closed attempt stands** until that attempt or a later one is closed as *Reworked*, or its own attempt is set aside. Until then that result is a failure everywhere, and its reason gives the number and finding of the latest such attempt. That's so even if the limits have since been widened. Otherwise only the current attempt decides.
- **A hole's size and position stand separately, but a hole whose size failure stands earns no bonus.** With Ⓜ, its position still waits for its diameter.
- **A closed attempt can be set aside, with a reason that isn't blank.** It's still shown, but its failures no longer stand. Rework that closed it still counts. Taking that back drops the reason.
- **A position that fails only for want of a bonus recovers when the size failure behind that is set aside, but only while its attempt is the current one.** Once that attempt is closed as *Rechecked*, it keeps the failure that it showed, and has to be set aside too.
- **The counts have one for each result, however many attempts it took.** The conclusion says how many places were reworked. In the CSV, each place's closed attempts come before its current one, and a current row has the verdict that's counted, beside the current attempt's own figures. "Results entered", above a requirement's places, counts only the current attempts.

### Clearing a requirement

These must always hold:

- **Nothing is cleared without a yes.**
- **Clearing one requirement changes nothing in any other,** or in the part's details or the list of gauges.

The other rules are:

- ***Clear* is offered while some place's current attempt has something to clear:** a reading or an offset, even a refused one, an answer, or a nonconformance number, disposition or cause. Those count even when they're out of sight, as after a corrected reading or a change of kind. A gauge, "Checked with", a closed attempt or a reading of only spaces doesn't count, and nor does a failure's follow-up while that failure stands.
- **It asks first,** naming the requirement and how many of its places have something to clear. It can't be undone.
- **After a yes, each place's current attempt is blank,** except for its own gauges, "Checked with" and the follow-up of a failure that stands. The requirement keeps its number, limits, places and balloon.
- **Closed attempts aren't cleared,** since the rules for measuring again must always hold. So a failure that stood still stands, with its number, disposition and cause, and every other result is not measured. If there are closed attempts, the question says that they stay. One that was measured wrongly can be set aside.
- **The focus goes to the first reading.** For a note it goes to the first group of answers, where Enter does nothing.

### When a save fails

This must always hold:

- **A failed save never makes one tab erase another's saved work.**

The other rules are:

- **The tab warns, and holds its changes.** Its next change, to any inspection, saves them too. Until then, the browser asks before the tab is closed.
- **If another tab saves that inspection first, what it saved stays,** and this tab shows it. So does another tab's deletion, or its reset of the example.
- **This tab's version is then kept as a separate inspection,** marked "Recovered copy 1", and so on, in the menu and the heading. It doesn't have a picture that you added. A notice says so until it's dismissed. There's no copy if the two versions are the same, or if this tab's change was to delete the inspection.

Datum shift, least material condition and pins aren't covered.

## What's proved, and what's tested

### Proved

These hold for every input. The files are in site/src/rules/ unless it says otherwise.

**Sizes** (limits.stet)

- A measurement passes, fails or is too close to call exactly as above.
- One that passes is within its limits, however the gauge errs within its uncertainty. One that fails is outside them, if the gauge errs by less than its uncertainty.

**Positions** (position.stet)

- The bonus is as above. There's none outside the size limits, or without Ⓜ.
- A position is judged with no rounding, and is never rounded down for showing (wording.stet).
- A hole that passes is in its zone, however both gauges err within their uncertainties. The position gauge's uncertainty has to be that of the position, and not of each offset.
- A hole whose readings fail for position is outside its zone, if both gauges err by less than their uncertainties. That isn't promised if its size was read outside its limits, or its size failure stands.

**Each result** (finding.stet)

- It has its own place's readings and gauges, and the verdict that the rules give to them. While a failure stands, it's a failure.
- A size that isn't a clear pass never helps a position to pass, and a hole whose size failure stands has no bonus.
- What's typed where no gauge shows gets no verdict from any change to the limits, the units or the list of gauges. That leaves out a hand-made file in which a gauge's id is empty.
- A new place has no verdict, and nor has a negative reading that's refused. Where the only limit is a maximum above zero, nothing larger passes, whatever its sign.

**Attempts** (attempt.stet)

- A failure stands exactly as above, and its result names the latest attempt whose failure stands.
- A recheck never cures a failure, whatever is then entered and however the limits and gauges change. That covers only what had failed when the attempt was closed. A reading that passed under limits which were later tightened doesn't stand, and nor does one with no verdict that an earlier version of this page let a recheck close.
- An earlier attempt never helps a result to pass.
- A closed attempt keeps its readings, gauges, limits, verdicts and follow-ups. A new one has no readings, and has the gauges and follow-ups that carry over.

**The report** (report.stet)

- There's one result for each place, or two for a hole, in the drawing's order. Each has its own number, place and follow-up, and is in the group for its verdict.
- The part conforms just when it has requirements and every result is a clear pass. It fails just when some result fails, as one does whenever a failure stands.
- The list of earlier attempts has every closed attempt, in the drawing's order.

**Changes** (inspection.stet and requirement.stet)

- No two requirements share a number, and one that has closed attempts can't change its kind. Nothing else stops a requirement from being added or revised, once its form is accepted.
- A new requirement has as many blank places as were asked for. A revised one keeps the entries and closed attempts of each place that remains, except that a new description takes back each current "Conforms".
- A "Conforms" comes only by being entered. No other change makes one, or carries one over to other wording.
- An entry goes in its own field, at its own place. A reading or an offset keeps that result's gauge just when it's showing.
- A chosen gauge goes to its place, and is filled in for the others as above. Passing over one gauge on the way to another is the same as going straight there.
- Measuring again closes an attempt just when the place has a verdict and, for a recheck, each result that has an entry has a verdict of its own. No other change closes one.
- Setting aside, or taking that back, changes only that attempt's reason.
- None of these changes anything else, and nor does placing a balloon, or removing a requirement or a gauge.
- Of the changes to an inspection, only revising or removing a requirement can lose a closed attempt. None alters what it found.
- While a failure stands, its follow-up changes only by being entered.

**Clearing** (inspection.stet, requirement.stet and attempt.stet)

- It blanks the current readings, answer and follow-ups at each of one requirement's places, except the follow-up of a failure that stands. It changes nothing else in the inspection.
- Each of those results is then not measured, unless its failure stands, and then it still fails.
- The places that have something to clear are counted as above, and a cleared place isn't one of them.

**Forms** (drafts.stet)

- A requirement's form that's accepted gives the number, places, unit, limits, zone and Ⓜ that were read from it.
- Its places agree with a count at the start of the callout or the description, written as above. Other ways of writing a count aren't covered (see Known limits).
- A callout that starts with R is never taken as a diameter, and one with a degree sign is always in degrees.
- A gauge's form is accepted just when it has a name and an uncertainty above zero, and gives that uncertainty and its unit.

**Asking first** (site/src/app.stet)

- The code that does any of these runs only after a yes: deleting an inspection, removing a requirement or a gauge, clearing a requirement, dropping places that have entries or closed attempts, taking back a "Conforms" by a new description, and replacing a picture that you added.
- It's only tested that the yes was about the same thing, and that no other code removes a gauge or a picture, or clears a requirement.

**Saving to a file** (site/src/transfer.stet and drawing.stet)

- The picture is left out only with a warning, or when the browser or the page says that there's none. That the page is right about this is only tested.

The proofs are about calls that return, and don't rule out a panic.

### Only tested

**Reading numbers from text.** The proofs start from the numbers that `read_amount`, `read_tolerance` and `cut_count` have read. typing.tests compares those with a plain reader that has its own code, on every text of up to four likely keys, on every one-key slip in each form of callout, and on random runs of slips. The two have to refuse the same texts, and read the same numbers from the rest.

**All that the screens show, or pass to the rules.** The proofs stop at the results, before those are put into words or drawn. So these are only tested:

- The wording, the plots, the CSV, the count of reworked places and an attempt's date.
- Marking a refused reading, the advice when a recheck is refused, the number in the question about a new description, when *Clear* is offered, where the focus goes, and noticing that it has left a list of gauges.
- That a sound requirement's form is accepted, and opens again as it was.

**Not being too strict.** The proofs share the code's own tests of whether a result has an entry, and whether a description has changed. So it's only tested that a blank result doesn't hinder a recheck, and that the same wording keeps its "Conforms".

**The rest of saving and files.** A saved inspection or a file is checked as it's read. It's refused if it breaks a rule that the proofs rely on, as with backward limits, an uncertainty of zero, a repeated requirement number or a blank reason for setting aside.

**Failed saves.** recovering.tests compares random runs of typing in two tabs, with storage full or not, with a plain model.

**Two tabs.** A form won't save over another tab's change to the same requirement, gauge or attempt, and a yes doesn't count if the inspection changed while the question was up. A change to the picture alone isn't noticed.

## Known limits

**These can hide a failure, or pass too easily:**

- A count in a description opens its places only at the start, as in `6X holes`. `Holes, 6X`, `(6X) holes`, `6 X 6.6 holes` and `4 x 1/4-20 holes` leave Places at 1 with no warning, so set it by hand.
- Tightening a limit doesn't judge a closed attempt again, so a reading that passed then doesn't become a failure.
- *Reworked* can't be taken back. If it's chosen by mistake, the failures end for good, even if that attempt is set aside.
- Dropping places ends their standing failures, and the question doesn't say so.
- Changing a requirement's kind or unit, or a gauge's unit, can take a current failure out of the report with no question. An entry that a change of kind has put out of sight belongs to no result, so it doesn't hinder a recheck.
- A note that's answered "Doesn't conform" is only not measured until "Checked with" is filled in, and until then the report doesn't show the answer.
- A gauge has one uncertainty, for both sizes and positions. If it's given for each axis, a position can pass too easily, so list that gauge again for positions, with twice the figure.
- A file isn't signed, so attempts that were edited or removed by hand aren't noticed.
- A version of this page from before *Measure again* ignores closed attempts, so it can call a part conforming while a failure stands, and it drops them if it saves. Reload any tab that's still open on one, and don't go back to one.

**Entering:**

- If a hole is read just outside its size limits and then rechecked as good, a position that failed for want of a bonus goes on failing until that attempt is set aside.
- An Enter too many after *Set aside* takes it back, and drops the reason.
- A mistyped date, such as 02/31 or one with a two-digit year, can become another date or be dropped, with no warning.
- Undo and then Redo after *Clear* can put a number that nobody typed in a field.

**Tabs and storage:**

- If two tabs change one inspection at the same instant, the later save wins.
- A reload can switch a tab to the inspection that another tab opened last. Inspections that were opened from the same file look alike in the heading and the menu.
- The page says how many saved inspections it couldn't read, but can't repair them. An unreadable copy of the example is replaced once the example is changed.

**Pictures:**

- A yes to replacing the picture, or to deleting the inspection, still counts if another tab has changed only the picture meanwhile. That picture is lost.
- A damaged picture is taken with no warning, and the drawing is then blank.
- Where storage is blocked, opening a file that has a picture asks "Replace the drawing?" about one that isn't there. Either answer loses the file's picture, and after *Keep* nothing warns of that, so keep the file that you opened.
- If the browser keeps inspections but fails every time that it looks for a picture, the page can't tell whether there is one, so *Save to a file* warns anyway.

**Paper, the CSV and hosting:**

- On paper, a heading can be parted from its rows, which don't show their verdict, and a tall drawing can be cut across two pages.
- The CSV has no follow-ups, and only its file's name says which part it's for.
- The page doesn't run from a file on disk. Any static host will do.
- Stet's pages are experimental, and this one has been tried only in Chromium. A browser that allows no storage was only tried by hand.

## Working on it

    stet run --watch    # serves the page, and prints its address
    stet test           # needs Node 22.15 or later, and Chromium
    stet prove
    stet release        # writes the site to site/dist

In site/src/, rules/ has no vars or views, views/ has the screens, and the files beside app.stet hold the state and the page tests.

The page uses Stet's look, icons, data_table, zoomable, uploads, dialog, toasts, tabs and menus. It leaves out these parts:

- data_table's grid, since a place is a section with its own plots, and filling a block of cells would copy one reading to many features.
- data_table for closed attempts, since each is a short record with its own heading, remark and reason, and is drawn the same in a place's section and in the report.
- sortable, since the drawing's numbers set the order.
- combobox, since a plain select holds the few gauges in a unit.
- panes, since the page scrolls as one sheet.
- tooltips and shortcuts, since each verdict's reason is always in view, and Enter is the only special key.
