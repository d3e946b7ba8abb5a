# Reviews

The bugs below have since been fixed, as has the damaged save, except that the rules still scroll on
a touch screen. README.md lists that and the other gaps as limits.

## 2027-01-09, at e9a5303

Two bugs, both on phones. None was found in the puzzles or their rules. Everything here was seen in
the built page, in Chromium. Touch was emulated, and no real phone was tried.

### Bugs, worst first

**1. A tap on a smudge can cut a strip, which costs the gold.**

- Input: on a touch screen of 360 by 800, with nothing saved, open `?field=vast-200012`. Tap the
  right side of the smudge at G4, at (289, 373). That's inside its cell, and 15 pixels from the east
  button. The touch needs a finger's width: it had a radius of 16 pixels, sent as `radiusX` and
  `radiusY` in `Input.dispatchTouchEvent`.
- Right answer: G4 is chosen, and nothing is cut. README.md says that tapping a smudge is for
  restoring it, and that a strip is cut by a drag, its button or a key.
- What it did: it cut G1–G7, and said "No edge fits pass 2, so an earlier strip is wrong. Take one
  back." Take back then turned the try from gold to silver.
- It's the same at 320, 375 and 390 pixels wide, in the right fifth or so of that cell, and on G3 of
  field 12 at 320. It didn't happen at the cell's middle, or with a radius of 10 or less.

**2. On a small phone that's held sideways, the page stops scrolling, with the keypad out of reach.**

- Input: on a touch screen of 667 by 331, open `?field=4`. Swipe up from the tickets by about 160
  pixels, which centers the field. Cut north, east, west, south, west, west. Then swipe up to get to
  the keypad, since D2 is still to be restored.
- Right answer: the page scrolls, so that the player can read the message and finish the field.
- What it did: the picture filled the window, with no button or message in sight, and swipes up or
  down from five places across it moved nothing. It only scrolled for two fingers, or from the
  6-pixel margin at the window's side, and nothing tells the player that. It's the same at 740 by 300.

### For the owner to decide

These are gaps that README.md names. Each was tried, and could hurt a player.

- **One damaged entry hides every field's work and ribbons, without a word.** Win field 1, cut two
  strips of field 2, and change field 2's saved ribbon to `"gld"`. Field 1 then opens blank. A save
  that's cut short opens blank too, and the next move replaces it. The old text is kept under
  `progress.unread`, but the page doesn't offer it. Only editing the save brought this about.
- **Two tabs that save in the same instant lose one of the moves,** even on different fields. With a
  script cutting a strip on fields 1 and 2 at once, just one was saved, 10 times out of 10, while
  both tabs showed theirs. One person is unlikely to manage that by hand.
- **A slow phone can miss "within a second".** `?field=vast-254790` took 0.3 s, and 1.1 s with the
  processor slowed to a quarter.
- **Two different puzzles can have one title.** `?field=2027-01-11` and `?field=2027-01-11-storm`
  are both "Field of the day, 2027-01-11", so friends who compare them may not know that they differ.

### What else was tried, and held

- The season, 90 fields from the New buttons and two days' fields were read off the page and put
  through a separate solver. Each had one answer and no spare weight, and those further afield needed
  the storm.
- Some 17,000 random moves on those fields, with 117 wins, agreed with a separate model on strips,
  digits, crosses, marks, hints, "fails by" tickets and ribbons. They included leaving a field and
  coming back.
- Field of the day in four time zones, with Thai, Persian, Arabic and Japanese locales. Odd links,
  such as the years 0 and 9999, a leap day that doesn't exist, and numbers between the two ranges.
- Double presses on Next field and on the dialogs' buttons, keys behind a dialog and after a button
  is disabled, a drag that ends off the canvas, and Back to a page that another tab had played on.
- Storage that's full or blocked, which the page reports, and a save of 2,000 fields, where a move
  takes 0.05 to 0.1 s.
- The replay, large type, and windows from 320 to 1366 pixels wide, by eye.

## 2027-01-09, again, at a2f3daf

This one looked where the review above didn't, and found three more bugs, all in how the page is
shown. None changes an answer or loses work. The code hasn't changed, so the two above are still open.
Everything was seen in the built page, in Chromium 156. Touch and high contrast were emulated, the
latter by `Emulation.setEmulatedMedia` with `forced-colors: active`. Each case has nothing saved.

### Bugs, worst first

**1. With a high-contrast theme, tickets' weights and crossed sums can hardly be read.**

- Input: at 1280 by 800, with forced colors and `prefers-color-scheme: dark`,
  (a) open `?field=5` and cut south; (b) open `?field=8`, and cut west and south; (c) open
  `?field=5`, cut south and north, and press Z.
- Right answer: each can be read. The weights are the puzzle's clues, and E4 can't be restored in (a)
  without ticket 1's. The ticket "Remember my dead ends" (94cd77d) asks that a crossed edge's sum is
  "still readable".
- What it did: (a) ticket 1's weight, 32, was dark brown on black, and all but invisible until a
  reload. (b) The current ticket's 18 was bright green on yellow. (c) The crossed north button's word
  was a solid blot, and its 32 nearly so. That one happens with a light theme too.

**2. On a touch screen of 390 by 800, the rules don't fit.**

- Input: at that size, with touch, open `?field=1` and press Rules.
- Right answer: it all shows. README.md says that "the rules fit 390 by 800 without scrolling".
- What it did: the dialog held 965 pixels in 760. It ended partway through "Cut the south edge", and
  its only button, To the field, was 117 pixels below the window. It does scroll. With a mouse, at
  the same size, it fits.

**3. On a narrow phone, Fields cuts off two of the buttons under Further afield.**

- Input: on a touch screen of 320 by 568, press Fields, and scroll to the end.
- Right answer: all four buttons are whole. "Remember my dead ends" says that "from 320 to 1440
  pixels wide, nothing may be cut off or covered".
- What it did: two ran past the dialog's side, and read "New small fie" and "New vast fiel". The
  dialog scrolled sideways by 24 pixels, or by 16 with a mouse. What shows of a button can still be
  pressed. They overhang a little at 340 wide, and fit from 360.

### For the owner to decide

- **The letter and digit keys go by what the keyboard types.** With a Russian layout, the Z key takes
  nothing back. Persian, Arabic, Devanagari and full-width digits aren't penciled. Neither gets a
  message, and the buttons still work.
- **A drag can outlast its field.** Go from field 1 to field 2, drag along the top row, go Back in
  the browser with the mouse still down, and let go. That cuts A1–D1 of field 1. It takes some doing.

### What else was tried, and held

- A double press on Next field when the next field has saved strips, so that Start over comes up under
  the pointer. Taps on a dialog's backdrop over Hint, and finger-wide taps on an uncut ticket that's
  beside a drawn one.
- Held arrows and Enter, Caps Lock, shifted digits, and the shortcuts with Ctrl, Alt or Meta down.
  Drags with a pen, and with the right and middle buttons.
- Field of the day after the date or the time zone changed under an open page.
- Quitting and reopening the browser in mid-field, a slow network, Play again during a replay, and
  two idle minutes, over which memory leveled off.
- With touch, the edges' buttons, the keypad and the tools stayed whole on five fields at 19 sizes
  from 320 to 1366 wide. The season and a field of 13 tickets fit 390 by 800.
- Printing, and windows from 1 by 1 to 5000 by 3000, brought no panic.
