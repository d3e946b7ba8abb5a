# Strips Before the Storm

A logic puzzle on a canvas. Combines cleared a field by shaving one whole edge off the standing
wheat at a time, while a storm came in from the west. From the load tickets, some of them washed
out, you work out the order of the strips and restore the smudged yields. The harvest then replays
just ahead of the rain.

- **Cut a strip** by dragging along an edge, pressing its button, or pressing an arrow key.
- **Restore a smudge** by tapping it, and then pressing or typing a digit. Backspace or 0 rubs it out.
- **Go back** with Take back or Z, or press a ticket to return to that pass.
- **Dead ends** that you've found are crossed out, and Back to the fork or F takes you out of one.
- **Fields** has a season of twelve, and further afield, where the storm is always needed, a field
  of the day and new fields in three sizes. Each has its own address, and your work on it is saved
  in the browser.
- A field wins gold with no strip taken back and no hint, silver with no hint, and otherwise bronze.

It's written in Stet, whose pages are experimental. It has only been tried in Chromium.

    stet run --watch       # serves the page
    stet prove             # proves the claims
    stet test              # runs the tests, which need Chromium and the font Liberation Sans
    stet test --scripts    # also runs those in test/, which drive Chromium from node

## The rules

Every cell is harvested exactly once, before the storm reaches it, and each load equals its strip's
sum. Where SPEC.md is silent, the page decides this:

- A yield is from 1 to 9, and there's a ticket for every pass, even if its weight is gone.
  A field may show every weight.
- With a storm that moves every 3 passes, column A has to be gone after pass 3, B after 6, and so on.
- A last row is both the north and the south edge, and counts as one strip. So does a last column.
- A strip is refused if it can't match its ticket, leaves crop to the rain, or doesn't end the field
  and the tickets together. One that only fails later is allowed, until it's known to leave a dead end.
- Taking a strip back rubs out the digits in it. A refused strip or a wrong digit costs no ribbon.
- Start over takes back every strip, and so keeps a digit on a smudge that isn't in a cut strip.
- Play again puts gold back on offer, however the field was won.
- A hint undoes the first wrong turn, or else restores a smudge in a cut strip, or else cuts the next.
- A link always gives the same puzzle. Links and saves hold only a field's key, so the setter's
  output mustn't change.
- Two tabs on one field follow each other. If one has missed a move, its next is dropped, with a
  message, and it catches up.
- No font is shipped with the page.

### Touch

- A tap whose center is inside the field never cuts, however wide the finger, and on a smudge it
  chooses that smudge. A finger that moves by less than 16 pixels has tapped where it came down.
- While the page is taller than the window, a swipe up or down that begins more than a cell's width
  from the field scrolls it. Any other drag on the picture draws a line, and holds the page still.
- A touch that scrolls or zooms cuts nothing. That includes one that catches the page as it glides.

### High contrast

- With forced colors, the tickets and the edges' buttons take the theme's colors, and their words
  and figures have a contrast of at least 4.5 to 1.
- The current ticket is then in reverse, and so is the number of a marked one. An uncut ticket has a
  dashed border, and a crossed edge keeps its red cross.

### A damaged save

- A try or a won ribbon that can't be read is dropped, and all the others stay. A try with a
  misspelled edge keeps the strips before it, and a digit that's no yield is rubbed out.
- A save that isn't a JSON object, as when it's cut short, can't be read at all, and is started afresh.
- Either way, the page says so whenever it opens a field, until a move has written a sound save. The
  old text is then kept under `progress.replaced` or `progress.unread`, but the page doesn't offer it.
- Nothing is said of a name that the page doesn't know, which a later version may have saved, or of a
  saved strip that the rules refuse. The try opens as far as the rules allow.

### Further afield

- A field needs the storm if more than one order of strips would fit with the storm removed, and
  every other clue and rule kept. The season's fields may or may not.
- Each of the four buttons gives a field that needs the storm, has exactly one answer with it, and
  shows no weight that could be left out. It opens within a second, except on a slow processor.
- New fields are drawn at random from those numbered 200000 to 299999, as in `?field=vast-204711`.
- Field of the day depends on nothing but the player's date. A day keeps the field at its plain
  address, as in `?field=2027-01-10`, if that needs the storm. Otherwise it gets another, as in
  `?field=2027-01-11-storm`, with the same title and its own saved work.
- Older links, to a plain date or a number below 100000, keep their puzzles and their saved work,
  whether or not they need the storm.

### Dead ends

- A patch is the rectangle of wheat left standing, whatever order of strips left it. One that's been
  reached in this try is a dead end once each of its edges is refused or leaves a dead end, on the
  present trail or not. Digits play no part, and a bare field is no dead end.
- A hint that undoes a wrong turn makes the patch which that strip left a dead end, explored or not.
  Nothing else makes one, so the page gives nothing else away.
- An edge that would be allowed, but leaves a dead end, is crossed out, and refused at no cost. That
  message, like the hint's, names the latest ticket at which any trail from the patch gets stuck.
- A ticket whose strip left a dead end is marked. Back to the fork takes back just the marked
  tickets' strips, as an ordinary take-back.
- The answer's next strip is never crossed out, marked or refused, even if the save was edited. Nor
  does the page ever say on the answer's trail that an earlier strip is wrong.
- Reached patches and dead ends are saved with the try, so they outlast taking back, Start over and
  a reload, and tabs share them. Play again forgets them. In a try that was saved without them, the
  patches along its strips count as reached.

## Limits

- The rules may scroll on a touch screen.
- Keys go by the character typed, so on a Russian layout the Z key takes nothing back.
- A drag that's held through the browser's Back may cut the other field.
- A day's two fields share a title.
- Two tabs that save in the same instant may lose a move.
- Slow processors may take over a second on a vast field.

## What's proved

These are claims about the rules in site/src/rules. They don't rule out a panic, or a call that never
ends. The rest of the page is only tested: that a drag, tap or key makes the move that was
meant, that the screen shows what the rules work out, and that each move is saved under its field.

- **The rules.** A strip is one whole edge of what stands (`plot.takes_a_whole_edge`). In an accepted
  answer, every cell is harvested once, before the storm reaches it, and each load equals its strip's
  sum (`clues.keeps_the_rules`). Any such harvest is accepted, if it keeps the printed yields and has
  one strip for each ticket (`clues.asks_nothing_more`).
- **One answer.** Every puzzle has exactly one, in both its strips and its yields (`Puzzle`). The
  setter checks each draft as it runs, and that check is proved to pass no other kind.
- **The storm is needed.** Without it, a second order of strips would fit every field that's chosen
  further afield (`Field.of_the_day`, `Field.drawn`). The setter checks each draft as it runs, and
  that check is proved right whether it says yes or no (`Puzzle.needs_storm`). A day's field follows
  from its date alone, and is the one at its plain address if that needs the storm. That the buttons
  open these fields, by the player's own date, is only tested.
- **Moves.** None cuts a cell twice, leaves standing crop in the rain, or changes a printed yield
  (`Board`). The right strip is never refused (`Game.cut`). That a wrong one is refused only for the
  reasons given above is only tested. A digit goes on its own smudge and no other (`Game.pencil`).
  Taking strips back rubs out their digits, and no others (`Game.rewind`).
- **Dead ends.**
  - Whatever was pressed or saved, no strip of the answer is crossed out or marked in its turn
    (`game.never_rules_out_the_answer`). A player who has cut only the answer's strips is never stuck
    or in a dead end (`game.never_blames_the_answer`). That the message follows from this is only tested.
  - A patch is a dead end in just two cases: a hint ruled it out, or it was reached and each of its
    edges is refused or leaves a dead end (`Trails.dead_ends`).
  - In play, a patch is reached only by cutting down to it, and a hint rules out only the one that
    the first wrong turn left. Only Play again forgets them (`Game`).
  - An edge that the clues allow is crossed out and refused if it leaves a dead end, and otherwise
    it's cut (`Game.cut`).
  - The strips after the fork are exactly the marked ones (`game.forks_before_the_marks`).
  - "Fails by ticket 4" means that some trail from the patch gets to ticket 4, and none gets further
    (`trails.fails_by`). That the message is about the right patch is only tested.
- **Winning.** The right strips and digits are a win, and nothing else is
  (`game.is_won_by_the_answer`). That's the same as clearing the field with every ticket agreeing
  with its strip (`board.wins_when_tickets_agree`). Only Play again changes a field that's won.
- **Hints.** There's one whenever the field isn't won. It gives only a strip or a digit of the
  answer, and takes back no strip from before the first wrong turn. It changes no other digit, except
  to rub out those in the strips that it takes back. Hints alone finish any puzzle from any position,
  with at most one for each ticket and smudge, and one more (`Game.take_hint`).
- **Ribbons.** Taking a strip back turns gold to silver, a hint turns either to bronze, and cutting
  and penciling cost nothing. In play, only Play again on a won field brings gold back (`Game`). A
  field keeps the best ribbon that it has won (`Progress.record`). That the page counts a try as won
  only if it is, is only tested.
- **Saving.** The record of a try gives back the same strips, digits, ribbon and dead ends
  (`game.outlasts_a_reload`). Recording a try leaves other fields alone, and never replaces a try
  that the tab hasn't seen (`Progress.record`). Knowing what a tab has seen, and the trip through
  JSON and the browser's storage, are only tested. So is reading a damaged save.
- **The rain.** In the animation's timing, the rain never reaches a strip that isn't finished, and
  between passes it's where the storm's pace puts it (`timeline`). That the picture keeps to that
  timing is only tested.

## What's only tested

- That the setter finds a puzzle at all, and shows no weight that could be left out. The season, and
  a sample of seeded and daily fields, are compared with a brute-force search. Outside the tests, all
  300,000 older seeded fields, and the plain daily ones from 2027 to 2126, have been set once without
  a panic.
- That the buttons further afield keep each kind's size, pace and smudges, and give different fields.
  Outside the tests, all 300,000 new fields and the days from 2027 to 2126 went once through a separate
  solver. Each needed the storm and every weight, and had one answer, and no two of a kind were alike.
- That links keep their puzzles. The season and some 900 seeded and daily fields are pinned.
- That a hint never panics, from generated positions and from every false trail of the season.
- That dead ends agree with a slow model, over drawn play on the season and twelve seeded fields.
- The page: dragging, touch, keys, addresses, and the figures in its tickets, buttons and messages.
- That a tap on the field never cuts, with a finger of radius 16 on every outer cell and smudge of
  four fields. That a swipe scrolls or draws, and never both, by drawn swipes in three short windows.
- That junk in place of any try or ribbon costs no other, over drawn saves, and that the page says so.
- That the clues can be read with forced colors, from screenshots of one field's play in a dark theme
  and a light one, at two widths.
- That every button in Fields is whole from 320 to 1440 pixels wide, with touch and with a mouse.
- That tabs on one field follow each other, by drawn runs of moves in three tabs.
- That the edges' sums, the blue tags, the keypad, the tools, a ticket's mark and the line under
  Further afield aren't cut off or covered, in windows from 320 to 1440 pixels wide, and that a field
  of 13 tickets and the rules fit 390 by 800 without scrolling, with a mouse.
- The picture, which is read back from the canvas's pixels on fields of 4 by 4 and 4 by 7: the wheat,
  rain, yields, penciled digits, strip numbers, bearings, and the last digit of each blue tag.

Touch and high contrast were emulated, and no real phone or theme was tried.

The scenery, the combine, the words on the tags, and how a crossed sum reads have only been
looked at. How soon a field opens was timed by hand in Chromium. A new vast one takes about 0.1 s,
and the slowest that was found, vast-254790, takes 0.6 s. With the processor slowed to a quarter, a
rare vast one takes over a second.

## The code

In site/src, rules/ has no vars or views, and every move goes through its game.stet. scene/ paints
the canvas, and play.stet, playback.stet and gesture.stet hold the state. The other files are views
and their words. The scripts in test/ cover what a page test can't set up: a finger's width, forced
colors and a real scroll bar.

The page uses Stet's look, icons, dialog and shortcuts. It leaves out extra/data_table, since the
tickets are buttons in a fixed order with the storm's moves between them, and extra/undo, since the
list of passes is already a history that outlasts a reload. Messages stay beside the field and
aren't toasts, because a player reads them while thinking.
