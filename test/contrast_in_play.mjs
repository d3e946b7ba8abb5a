#!/usr/bin/env node
// Plays a field with forced colors, and after each move reads every clue from a screenshot.
import { deepEqual, equal, ok } from "node:assert/strict"
import { run } from "./support/chromium.mjs"
import { force_colors, is_readable, read_ink } from "./support/ink.mjs"

const clues = ".ticket :is(.turn, .load), .edge :is(small, b), .smudge, .digit:not([aria-label])"

// On field 5, these bring a wrong total, a crossed edge under the mouse, a mark, a return to a
// ticket, and hints up to the win.
const moves = [
  [".south"], [".digit"], [".north", ".tools button", ".north"], [".smudge"], [".south"], [".drawn"],
  Array(4).fill(".hint"), Array(5).fill(".hint"),
]

async function expect_to_read_all(tab) {
  const found = await read_ink(tab, clues)
  deepEqual(found.filter(one => !is_readable(one)), [])

  // Just the current ticket, and just the stubs of marked ones, stand out from the page.
  const parts = await tab.ask(all => [...document.querySelectorAll(all)].map(one => ({
    is_ticket: one.matches(".ticket *"),
    is_special: one.matches("[aria-current] *, .dead .turn"),
  })), clues)
  const plain = found[parts.findIndex(part => part.is_ticket && !part.is_special)].ground
  for (const [index, { is_ticket, is_special }] of parts.entries()) {
    if (is_ticket) equal(Math.abs(found[index].ground - plain) > 0.5, is_special, found[index].text)
  }

  // What shows of a cross is all that an edge's picture loses without it.
  for (const clip of await tab.ask(() => [...document.querySelectorAll(".cross")].map(
    cross => ({ ...cross.getBoundingClientRect().toJSON(), scale: 1 }),
  ))) {
    const picture = async visibility => {
      await tab.ask(to => document.querySelectorAll(".cross").forEach(one => one.style.visibility = to), visibility)
      return (await tab.send("Page.captureScreenshot", { clip })).data
    }

    ok(await picture("hidden") !== await picture(""), "a cross can't be seen")
  }
}

async function play(tab, theme, width) {
  await tab.resize(width, 800, { touch: false, scale: 2 })
  await force_colors(tab, theme)
  await tab.open("5")
  await expect_to_read_all(tab)
  for (const buttons of moves) {
    for (const button of buttons) await tab.click(button)
    await expect_to_read_all(tab)
  }

  deepEqual(await tab.texts(".award"), ["Bronze, with a little help"])
}

await run({
  "every clue can be read in a dark theme": tab => play(tab, "dark", 1280),
  "and in a light one": tab => play(tab, "light", 1280),
  "and on a phone, in a dark theme": tab => play(tab, "dark", 390),
  "and in a light one there": tab => play(tab, "light", 390),
})
