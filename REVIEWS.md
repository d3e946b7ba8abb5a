# Reviews

## 2027-01-09, at e9a5303

Two bugs, both on phones. None was found in the puzzles or their rules. Everything here was seen in
the built page, in Chromium. Touch was emulated, and no real phone was tried.

### Bugs, worst first

**1. A tap on a smudge can cut a strip, which costs the gold.**

- Input: on a touch screen of 360 by 800, with nothing saved, open `?field=vast-200012`. Tap the
  right side of the smudge at G4, at (289, 373). That's inside its cell, and 15 pixels from the east
  button. The touch needs a finger's width: it had a radius of 16 pixels, sent as `radiusX` and
  `radiusY` in `Input.dispatchTouchEvent`.
- Right answer: G4 is chosen, and nothing is cut. README.md says that tapping a smudge is for
  restoring it, and that a strip is cut by a drag, its button or a key.
- What it did: it cut G1–G7, and said "No edge fits pass 2, so an earlier strip is wrong. Take one
  back." Take back then turned the try from gold to silver.
- It's the same at 320, 375 and 390 pixels wide, in the right fifth or so of that cell, and on G3 of
  field 12 at 320. It didn't happen at the cell's middle, or with a radius of 10 or less.

**2. On a small phone that's held sideways, the page stops scrolling, with the keypad out of reach.**

- Input: on a touch screen of 667 by 331, open `?field=4`. Swipe up from the tickets by about 160
  pixels, which centers the field. Cut north, east, west, south, west, west. Then swipe up to get to
  the keypad, since D2 is still to be restored.
- Right answer: the page scrolls, so that the player can read the message and finish the field.
- What it did: the picture filled the window, with no button or message in sight, and swipes up or
  down from five places across it moved nothing. It only scrolled for two fingers, or from the
  6-pixel margin at the window's side, and nothing tells the player that. It's the same at 740 by 300.

### For the owner to decide

These are gaps that README.md names. Each was tried, and could hurt a player.

- **One damaged entry hides every field's work and ribbons, without a word.** Win field 1, cut two
  strips of field 2, and change field 2's saved ribbon to `"gld"`. Field 1 then opens blank. A save
  that's cut short opens blank too, and the next move replaces it. The old text is kept under
  `progress.unread`, but the page doesn't offer it. Only editing the save brought this about.
- **Two tabs that save in the same instant lose one of the moves,** even on different fields. With a
  script cutting a strip on fields 1 and 2 at once, just one was saved, 10 times out of 10, while
  both tabs showed theirs. One person is unlikely to manage that by hand.
- **A slow phone can miss "within a second".** `?field=vast-254790` took 0.3 s, and 1.1 s with the
  processor slowed to a quarter.
- **Two different puzzles can have one title.** `?field=2027-01-11` and `?field=2027-01-11-storm`
  are both "Field of the day, 2027-01-11", so friends who compare them may not know that they differ.

### What else was tried, and held

- The season, 90 fields from the New buttons and two days' fields were read off the page and put
  through a separate solver. Each had one answer and no spare weight, and those further afield needed
  the storm.
- Some 17,000 random moves on those fields, with 117 wins, agreed with a separate model on strips,
  digits, crosses, marks, hints, "fails by" tickets and ribbons. They included leaving a field and
  coming back.
- Field of the day in four time zones, with Thai, Persian, Arabic and Japanese locales. Odd links,
  such as the years 0 and 9999, a leap day that doesn't exist, and numbers between the two ranges.
- Double presses on Next field and on the dialogs' buttons, keys behind a dialog and after a button
  is disabled, a drag that ends off the canvas, and Back to a page that another tab had played on.
- Storage that's full or blocked, which the page reports, and a save of 2,000 fields, where a move
  takes 0.05 to 0.1 s.
- The replay, large type, and windows from 320 to 1366 pixels wide, by eye.
