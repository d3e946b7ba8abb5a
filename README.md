# Strips Before the Storm

This is a logic puzzle for the browser. Combines cleared a field of wheat by shaving off one whole
edge at a time, while a storm came in from the west. Each strip was weighed, and got a load ticket.
Some of those weights have washed out, and some of the field's yields are smudged. You work out the
order of the strips and restore the yields, and the harvest then replays just ahead of the rain.

## Start the page

You need Stet, and node 22.15 or later. Run this in the project's folder, and then open
<http://127.0.0.1:8080>.

    stet run --watch

The Fields button offers a season of twelve fields. Further afield, it has a field of the day, and
numbered fields in three sizes. Each field has its own address, and your work is saved in the browser.

## Solve a field

Open <http://127.0.0.1:8080/?field=4>. North is at the top, and D2 is smudged.

        A  B  C  D
    1   9  8  7  5      Ticket   1   2   3   4   5   6
    2   2  2  7  ?      Weight  29  14   ?  16   7   ?
    3   7  5  5  1
    4   9  7  9  4      The rain reaches column A after pass 3.

1. Ticket 1 says 29, and the north and south edges both weigh that. After south, only east and then
   west would fit, and they leave no edge that weighs 16 for ticket 4. So press **Up** to cut north.
2. Ticket 2 says 14, which the smudge could make up on the north edge or the east. North would again
   leave no 16 for ticket 4, so press **Right** to cut east.
3. That strip is the smudge, a 1 and a 4, so type **9**. Ticket 2 now shows "= 14 ✓".
4. Ticket 3 is washed out, but column A has to go before the rain. Press **Left** to cut west.
5. Only the south edge, 7 and 9, weighs 16. Press **Down**.
6. Only the west edge, 2 and 5, weighs 7. Press **Left**.
7. The last pass has to take all that's left, which is C2 and C3. Press **Left** again.

The page says "The harvest is in, just ahead of the rain.", and you've won gold.

You can also cut a strip by dragging along it or pressing its edge's button. To restore any smudge,
tap it, and then press or type a digit. Backspace or 0 rubs it out. Take back or Z undoes a strip,
and pressing a ticket returns to that pass. Back to the fork or F takes you out of a dead end.

## What's proved

`stet prove` proves these claims about site/src/rules. They don't rule out a panic, or a call that
never ends.

- **The harvest.** A strip is one whole edge of what stands (`plot.takes_a_whole_edge`). An accepted
  answer obeys the first rule below (`clues.keeps_the_rules`). Any harvest that does is accepted, if
  it keeps the printed yields and has one strip for each ticket (`clues.asks_nothing_more`).
- **One answer.** Every puzzle has exactly one, in both its strips and its yields (`Puzzle`). The
  setter checks each draft as it runs, and that check is proved to pass no other kind.
- **The storm.** Every field that's chosen further afield needs it, and a day's is chosen as the rules
  say (`Field.of_size`, `Field.of_the_day`). The setter checks this on each draft too, and that check
  is proved right whether it says yes or no (`Puzzle.needs_storm`).
- **Moves.** None cuts a cell twice, leaves crop in the rain, or changes a printed yield (`Board`).
  A digit goes on its own smudge alone, and taking strips back rubs out just their digits
  (`Game.pencil`, `Game.rewind`).
- **The answer is never blamed.** Whatever was pressed or saved, its next strip is never refused,
  crossed out or marked. A player who has cut only its strips is never stuck or in a dead end
  (`Game.cut`, `game.never_rules_out_the_answer`, `game.never_blames_the_answer`).
- **Dead ends.** The rules below give exactly which patches are reached, which are dead ends, which
  edges are crossed out, and where the fork is (`Game`, `Trails.dead_ends`, `Game.cut`,
  `game.forks_before_the_marks`). "Fails by ticket 4" means that some trail from the patch gets to
  ticket 4, and none gets further (`trails.fails_by`).
- **Winning.** Only the answer's strips and digits win, which is the same as clearing the field with
  every ticket agreeing (`game.is_won_by_the_answer`, `board.wins_when_tickets_agree`). Only Play
  again changes a field that's won (`Game`).
- **Hints.** There's one until the field is won, and it gives only a strip or a digit of the answer.
  It takes back no strip from before the first wrong turn, and changes no other digit, except to rub
  out those in the strips that it takes back. Hints alone finish any field from any position, with at
  most one for each ticket and smudge, and one more (`Game.take_hint`).
- **Ribbons.** A try's ribbon goes down and up just as the rules say (`Game`), and a field keeps the
  best that it has won (`Progress.record`).
- **Saving.** The record of a try gives back the same strips, digits, ribbon and dead ends
  (`game.outlasts_a_reload`). Recording one leaves other fields alone, and never replaces a try that
  the tab hasn't seen (`Progress.record`).
- **The rain.** In the animation's timing, it never reaches a strip that isn't finished, and between
  passes it's where the storm's pace puts it (`timeline`).

## What's only tested

Everything else is at most tested. `stet test --scripts` runs all the tests, which need Chromium
and the font Liberation Sans.

- **The setter.** Tests check that it finds a puzzle at all, shows no weight that could be left out,
  and gives different fields of each size's shape, pace and smudges. They compare the season and a
  sample of other fields with a brute-force search, and pin the season and some 900 other links.
- **Play.** Tests check that a wrong strip is refused only for the reasons below, and that a hint
  never panics. Dead ends are compared with a slow model, over random play.
- **The page.** Tests check that a drag, tap, swipe, key, button or link does what was meant, and
  that the page counts a try as won only if it is. They read back the tickets and the messages,
  including which patch a message is about, and that none blames a strip of the answer.
- **Storage.** Tests check that each move is saved under its field and comes back through JSON, that
  a tab knows what it has seen, and that three tabs follow each other. They open old and damaged saves.
- **The screen.** Tests look for clues and controls that are cut off or covered, in windows from 320
  to 1440 pixels wide. With a mouse, a field of 13 tickets and the Rules dialog fit 390 by 800.
  High contrast is read from screenshots.
- **The picture.** The wheat, the rain and their timing, and the digits and letters, are read back
  from the canvas's pixels on fields of two shapes.

Some things were only checked once, by hand. All 600,000 numbered fields, and the days from 2027 to
2126, were set without a panic. A separate solver found that each of those that a button gives needs
the storm and every weight, and has one answer, and that no two of a kind are alike. The scenery, the
combine, the words on the blue tags and how a crossed sum reads have only been looked at. Opening a
vast field was timed at about 0.1 s, and at 0.6 s for the slowest that was found, vast-254790.

## The rules

- Every cell is harvested exactly once, before the storm reaches it, and each load equals its strip's
  sum.
- A yield is from 1 to 9. Every pass has a ticket, even if its weight is gone, and a field may show
  every weight.
- With a storm that moves every 3 passes, column A has to be gone after pass 3, B after 6, and so on.
- A last row is both the north and the south edge, and counts as one strip. So does a last column.
- A strip is refused if it can't match its ticket, leaves crop to the rain, or doesn't end the field
  and the tickets together. One that only fails later is allowed, until it's known to leave a dead end.
- Taking a strip back rubs out the digits in it. Start over takes back every strip, and so keeps a
  digit on a smudge that isn't in a cut strip.
- A hint undoes the first wrong turn, or else restores a smudge in a cut strip, or else cuts the next.
- A try wins gold with no strip taken back and no hint, silver with no hint, and otherwise bronze.
  A refused strip or a wrong digit costs nothing. Only Play again, on a field that's won in any way,
  puts gold back on offer.

### Dead ends

- A patch is the rectangle of wheat left standing, whatever order of strips left it. Once this try
  has cut down to it, it's a dead end if each of its edges is refused or leaves a dead end, on the
  present trail or not. Digits play no part, and a bare field is no dead end.
- A hint that undoes a wrong turn makes the patch which that strip left a dead end, explored or not.
  Nothing else makes one, so the page gives nothing else away.
- An edge that would be allowed, but leaves a dead end, is crossed out and refused. That message,
  like the hint's, names the ticket by which every way on fails.
- A ticket whose strip left a dead end is marked. Back to the fork takes back just the marked
  tickets' strips, as an ordinary take-back.
- Reached patches and dead ends are saved with the try, so they outlast taking back, Start over and
  a reload, and tabs share them. Play again forgets them. In a try that was saved without them, the
  patches along its strips count as reached.

### Fields and links

- A link always gives the same puzzle. Links and saves hold only a field's key, so the setter's
  output mustn't change.
- A field needs the storm if more than one order of strips would fit with the storm removed, and
  every other clue and rule kept. The season's fields may or may not.
- A size's button picks a field at random from the numbers 200000 to 299999, as in
  `?field=vast-204711`. That field, or the day's, opens within a second.
- Field of the day depends on nothing but the player's date. A day keeps the field at its plain
  address, as in `?field=2027-01-10`, if that needs the storm. Otherwise it gets another, as in
  `?field=2027-01-11-storm`, with its own saved work.
- Older links, to a plain date or a number below 100000, keep their puzzles and their saved work,
  whether or not they need the storm.

### Saves

- Two tabs on one field follow each other. If one has missed a move, its next is dropped, with a
  message, and it catches up.
- A try or a won ribbon that can't be read is dropped, and all the others stay. A try with a
  misspelled edge keeps the strips before it, and a digit that's no yield is rubbed out.
- A save that isn't a JSON object, as when it's cut short, can't be read at all, and is started afresh.
- The page tells of either loss whenever it opens a field, until a move has written a sound save. The
  old text is then kept under `progress.replaced` or `progress.unread`, but the page doesn't offer it.
- Nothing is said of a name that the page doesn't know, which a later version may have saved, or of a
  saved strip that the rules refuse. The try opens as far as the rules allow.

### Touch and high contrast

- A tap whose center is inside the field never cuts, however wide the finger, and on a smudge it
  chooses that smudge. A finger that moves by less than 16 pixels has tapped where it came down.
- While the page is taller than the window, a swipe up or down that begins more than a cell's width
  from the field scrolls it. Any other drag on the picture draws a line, and holds the page still.
- A touch that scrolls or zooms cuts nothing. That includes one that catches the page as it glides.
- With forced colors, the tickets and the edges' buttons take the theme's colors, and their words
  and figures have a contrast of at least 4.5 to 1. The current ticket is in reverse, and so is the
  number of a marked one. An uncut ticket has a dashed border, and a crossed edge keeps its red cross.

## Limits

- Stet's pages are experimental, and this one has only been tried in Chromium. Touch and high
  contrast were emulated, with no real phone or theme.
- No font is shipped with the page.
- The Rules dialog may scroll on a touch screen.
- Keys go by the character typed, so on a Russian layout the Z key takes nothing back.
- A drag that's held through the browser's Back may cut the other field.
- A day's two fields share a title.
- Two tabs that save in the same instant may lose a move.
- A slow processor may take over a second to open a vast field.

## The code

In site/src, rules/ has no vars or views, and every move goes through its game.stet. scene/ paints
the canvas. The state is in address.stet, save.stet, play.stet, playback.stet and gesture.stet, the
messages are in words.stet, and the other files are views.

Each file of tests is named for its subject, and they share helpers.tests and rules/samples.tests.
The scripts in test/ cover what a page test can't set up: a finger's width, the right mouse button,
forced colors and a real scroll bar.

The page uses Stet's look, icons, dialog and shortcuts. It leaves out extra/data_table, since the
tickets are buttons in a fixed order with the storm's moves between them, and extra/undo, since the
list of passes is already a history that outlasts a reload. Messages stay beside the field and
aren't toasts, because a player reads them while thinking.
