# Strips Before the Storm

A logic puzzle on a canvas. Combines cleared a field by shaving one whole edge off the standing
wheat at a time, while a storm came in from the west. From the load tickets, some of them washed
out, you work out the order of the strips and restore the smudged yields. The harvest then replays
just ahead of the rain.

- **Cut a strip** by dragging along an edge, pressing its button, or pressing an arrow key.
- **Restore a smudge** by tapping it, and then pressing or typing a digit.
- **Go back** with Take back or Z, or press a ticket to return to that pass.
- **Fields** has a season of twelve, a field of the day, and new fields in three sizes. Each has
  its own address, and your work on it is saved in the browser.
- A field wins gold with no strip taken back and no hint, silver with no hint, and otherwise bronze.

It's written in Stet, whose pages are experimental. It has only been tried in Chromium.

    stet run --watch    # serves the page
    stet prove          # proves the claims
    stet test           # runs the tests, which need Chromium and the font Liberation Sans

## The rules

Every cell is harvested exactly once, before the storm reaches it, and each load equals its strip's
sum. Where SPEC.md is silent, the page decides this:

- A yield is from 1 to 9, and there's a ticket for every pass, even if its weight is gone.
- With a storm that moves every 3 passes, column A has to be gone after pass 3, B after 6, and so on.
- A last row is both the north and the south edge, and counts as one strip. So does a last column.
- A strip is refused if it can't match its ticket, leaves crop to the rain, or doesn't end the field
  and the tickets together. One that only fails later is allowed.

## What's proved

These are claims in site/src/rules. They hold for calls that return, and don't rule out a panic.

- Any answer that's accepted keeps the three rules above (`clues.keeps_the_rules`).
- Every puzzle has exactly one answer, in both its strips and its yields (`Puzzle`). The setter's
  drafts go through a check that's proved to let no other kind by.
- No move cuts a cell twice, leaves standing crop in the rain, or changes a printed yield (`Board`).
- The right strip is never refused (`Board.cut`, `solver.allows_true_pass`).
- On the animation's timeline, the rain's line never passes a strip that isn't finished
  (`timeline`). Painting it in that place is only tested.

## What's only tested

- That the setter finds a puzzle at all, and that it shows no weight that could be left out. Small
  fields are compared with a brute-force search.
- Hints, ribbons, saving and addresses.
- The page: dragging, touch, keys, the figures on the tickets and buttons, and the wheat, digits and
  rain, which are read back from the canvas's pixels. The scenery, and the painted smudges and
  tags, have only been looked at.

## The code

In site/src, rules/ has no vars or views, scene/ paints the canvas, and play.stet, playback.stet
and gesture.stet hold the state. The other files are views and their words.

The page uses Stet's look, icons, dialog and shortcuts. It leaves out extra/data_table, since the
tickets are buttons in a fixed order with the storm's moves between them, and extra/undo, since the
list of passes is already a history that outlasts a reload. Messages stay beside the field and
aren't toasts, because a player reads them while thinking.
