#!/usr/bin/env node
// With a high-contrast theme, the clues have to be readable after any moves.
import { deepEqual, ok } from "node:assert/strict"
import { run } from "./support/chromium.mjs"
import { force_colors, is_readable, read_ink } from "./support/ink.mjs"

async function expect_to_read(tab, selector, texts) {
  const found = await read_ink(tab, selector)
  deepEqual(found.map(one => one.text), texts)
  ok(found.every(is_readable), JSON.stringify(found))
}

async function in_each_theme(tab, test) {
  await tab.resize(1280, 800, { touch: false, scale: 2 })
  for (const theme of ["dark", "light"]) {
    await force_colors(tab, theme)
    await test()
  }
}

await run({
  "with forced colors, a ticket can be read once it's cut, and once it's the current one": tab => in_each_theme(tab, async () => {
    await tab.open("5")
    await tab.cut("south")
    await expect_to_read(tab, ".drawn .load", ["32"])
    await tab.cut("north")
    await expect_to_read(tab, ".dead .turn, [aria-current] .load", ["2", "8"])

    await tab.open("8")
    await tab.cut("west", "south")
    await expect_to_read(tab, "li:first-child .load, [aria-current] .load", ["30", "18"])
  }),

  "with forced colors, a crossed edge's word and sum can be read": tab => in_each_theme(tab, async () => {
    await tab.open("5")
    await tab.cut("south", "north")
    await tab.press("Take back")
    await expect_to_read(tab, ".crossed :is(small, b)", ["north", "32"])
  }),

  "with forced colors, the open field's button in Fields can be read": tab => in_each_theme(tab, async () => {
    await tab.open("5")
    await tab.press("Fields")
    await expect_to_read(tab, ".field[aria-current] :is(b, small)", ["5. Lark Rise", "5 × 4"])
  }),
})
