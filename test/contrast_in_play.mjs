#!/usr/bin/env node
// Plays a field with forced colors, and after each move reads every clue from a screenshot.
import { deepEqual, equal, ok } from "node:assert/strict"
import { run } from "./support/chromium.mjs"
import { force_colors, is_readable, read_ink } from "./support/ink.mjs"

const clues = ".ticket :is(.turn, .load), .edge :is(small, b), .smudge, .digit:not([aria-label])"

async function take_hints(tab, count) {
  for (let taken = 0; taken < count; taken++) await tab.press("Hint")
}

// A game on field 5, in which each move is named for what it puts on the screen.
const moves = {
  "a strip with a smudge": tab => tab.cut("south"),
  "a wrong total": tab => tab.press("1"),
  async "a crossed edge under the mouse"(tab) {
    await tab.cut("north")
    await tab.press("Take back")
    await tab.cut("north")
  },
  "a chosen smudge": tab => tab.press("D2: ?"),
  "a marked ticket": tab => tab.cut("south"),
  "a return to the first ticket": tab => tab.press_ticket(1),
  "a field that's half cut": tab => take_hints(tab, 4),
  "a win": tab => take_hints(tab, 5),
}

async function expect_to_read_all(tab, moment) {
  const found = await read_ink(tab, clues)
  deepEqual({ moment, unreadable: found.filter(one => !is_readable(one)) }, { moment, unreadable: [] })

  // Just the current ticket, and just the stubs of marked ones, stand out from the page.
  const parts = await tab.ask(all => [...document.querySelectorAll(all)].map(one => ({
    is_ticket: one.matches(".ticket *"),
    is_special: one.matches("[aria-current] *, .dead .turn"),
  })), clues)
  const plain = found[parts.findIndex(part => part.is_ticket && !part.is_special)].ground
  for (const [index, { is_ticket, is_special }] of parts.entries()) {
    if (is_ticket) equal(Math.abs(found[index].ground - plain) > 0.5, is_special, found[index].text)
  }

  // What shows of a cross is all that an edge's picture loses without it.
  for (const clip of await tab.ask(() => [...document.querySelectorAll(".cross")].map(
    cross => ({ ...cross.getBoundingClientRect().toJSON(), scale: 1 }),
  ))) {
    const picture = async visibility => {
      await tab.ask(to => document.querySelectorAll(".cross").forEach(one => one.style.visibility = to), visibility)
      return (await tab.send("Page.captureScreenshot", { clip })).data
    }

    ok(await picture("hidden") !== await picture(""), "a cross can't be seen")
  }
}

async function play(tab, theme, width) {
  await tab.resize(width, 800, { touch: false, scale: 2 })
  await force_colors(tab, theme)
  await tab.open("5")
  await expect_to_read_all(tab, "an uncut field")
  for (const [name, move] of Object.entries(moves)) {
    await move(tab)
    await expect_to_read_all(tab, name)
  }

  deepEqual(await tab.texts(".award"), ["Bronze, with a little help"])
}

await run({
  "every clue can be read in a wide window, in a dark theme": tab => play(tab, "dark", 1280),
  "every clue can be read in a wide window, in a light theme": tab => play(tab, "light", 1280),
  "every clue can be read on a phone, in a dark theme": tab => play(tab, "dark", 390),
  "every clue can be read on a phone, in a light theme": tab => play(tab, "light", 390),
})
