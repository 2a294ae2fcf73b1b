# First Part Inspection Report

A form for showing that the first part made from a drawing matches it. It runs in the browser with no server, and opens on an example bracket that you can change freely.

1. **Requirements.** Press *New inspection*, and add each dimension, hole and note. Type a tolerance as the drawing has it: `25 +-0.1`, `6X 6.6 +0.2/-0`, `9.9 to 10.1` or `R3 max`. If you add a picture of the drawing, you can put a numbered balloon on each one.
2. **Gauges.** List the gauges, each with its uncertainty.
3. **Measure.** Each place has its own section. A hole takes its diameter, and how far its center is from its true position in X and Y. Enter moves to the next reading.
4. **Report.** Each failure has a section, with room for what's to be done about it. Print it, or download the results as CSV.

Work is saved in this browser as you type. *Inspections → Save to a file* makes a copy to keep or send.

## The rules

- **Limits are compared in exact decimals,** of up to six places. A reading with more places, or with a comma, is refused and never rounded.
- **Every repeated feature needs its own measurement,** with a gauge in the requirement's unit. The first gauge that you choose is filled in for the places that are still blank, but a reading never is.
- **A result that's closer to a limit than its gauge's uncertainty is too close to call,** whether it's just inside or just outside. At exactly that distance, it's a pass or a failure.
- **A hole's position** is twice its center's distance from true. Where the drawing has Ⓜ, its tolerance grows by the amount that the hole is over its minimum size.
- **A hole outside its size limits earns no bonus.**
- **A bonus is only as sure as the size that it comes from.** A position passes on the bonus less the size gauge's uncertainty, and on no bonus if the size is itself too close to call.
- **A position fails** when it's over its tolerance by at least its gauge's uncertainty, even with the most bonus that the size gauge's error could have hidden. Between a pass and that, it's too close to call. A size that's read outside its limits, however narrowly, has no bonus here either.
- **The part conforms only if every result is a clear pass.** A note's "Can't tell" is too close to call, and no disposition turns a failure into a pass.

The brief leaves one thing open that an inspector should know: a position gauge's uncertainty is taken to be that of the position, which is a diameter. If yours is quoted for where the center is, enter twice that. Datum shift, least material condition and pins aren't covered.

## What's proved, and what's tested

These are proved for every input, in site/src/rules/:

- A measurement passes, fails or is too close exactly as above. One that passes is within its limits however the gauge errs within its uncertainty (limits.stet).
- The bonus that a hole earns is as above, and is zero outside its size limits or without Ⓜ. A position is judged with no rounding, and one that passes is in its zone however both gauges err within their uncertainties (position.stet).
- No two requirements share a number, and entering a reading for one feature changes no other (inspection.stet).
- There's one result for each place, or two for a hole. The conclusion is "conforms" just when there are requirements, and every feature's own entries make a clear pass (finding.stet and report.stet).

It's also proved, in app.stet, that an inspection is deleted only after a confirmation was accepted.

The rest is only tested: reading typed numbers and tolerances, turning a form into a requirement, changing one, the wording, the plots, saving, files, and all that the screens show. The proofs start from the numbers that those readers return.

Stet's pages are experimental, and this one has been tried only in Chromium. Placing a balloon needs a pointer. If two tabs change one inspection at the same instant, the later save wins.

## Working on it

    stet run --watch    # serves the page, and prints its address
    stet test           # needs Node 22.15 or later, and Chromium
    stet prove
    stet release        # writes the site to site/dist

In site/src/, rules/ has no vars or views, views/ has the screens, and the files beside app.stet hold the state and the page tests.

The page uses Stet's look, icons, data_table, zoomable, uploads, dialog, toasts, tabs and menus. It leaves out these parts:

- data_table's grid, since a place is a section with its own plots, and filling a block of cells would copy one reading to many features.
- sortable, since the drawing's numbers set the order.
- combobox, since a plain select holds the few gauges in a unit.
- panes, since the page scrolls as one sheet.
- tooltips and shortcuts, since each verdict's reason is always in view, and Enter is the only special key.
