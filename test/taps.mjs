#!/usr/bin/env node
// A browser moves a wide finger's tap to a button that's near it, which mustn't cut a strip.
import { deepEqual, doesNotMatch } from "node:assert/strict"
import { run } from "./support/chromium.mjs"
import { news, on_each_screen, pressed } from "./support/screens.mjs"

const chosen = tab => tab.texts(".smudge[aria-pressed=true]")

// A point of the field, in cells from its north-west corner.
const at = (field, x, y) => ({ x: field.left + x * field.cell, y: field.top + y * field.cell })

await run({
  async "a tap on a smudge beside the east button chooses it, and a tap on the button cuts"(tab) {
    for (const [width, height] of [[320, 568], [360, 800], [390, 800]]) {
      await tab.resize(width, height, { touch: true })
      await tab.open("vast-200012")
      const field = await tab.field(7)
      await tab.touch(at(field, 4.5, 1.5))
      deepEqual(await chosen(tab), ["E2: ?"])
      await tab.touch({ ...at(field, 7, 3.5), x: field.right - 3 })
      deepEqual([await chosen(tab), await tab.strips()], [["G4: ?"], []])
      await tab.tap_edge("east")
      deepEqual(await tab.strips(), ["G1–G7"])
    }
  },

  async "a tap on a smudge beside the east button's corner chooses it, and cuts nothing"(tab) {
    await tab.resize(320, 568, { touch: true })
    await tab.open("12")
    const field = await tab.field(7)
    await tab.touch({ ...at(field, 7, 2.8), x: field.right - 3 })
    deepEqual([await chosen(tab), await tab.strips()], [["G3: ?"], []])
  },

  async "no tap inside the field presses an edge, and each on a smudge chooses it"(tab) {
    await on_each_screen(tab, async ({ columns, rows, screen }) => {
      const field = await tab.field(columns)
      const smudges = await tab.texts(".smudge")
      for (let index = 0; index < rows * columns; index++) {
        const [row, column] = [Math.floor(index / columns), index % columns]
        const label = `${"ABCDEFG"[column]}${row + 1}: ?`
        const is_outer = row % (rows - 1) === 0 || column % (columns - 1) === 0
        if (!is_outer && !smudges.includes(label)) continue

        // Each is tapped in its outermost corner. A browser lets a tap slip by up to 15 pixels.
        const [east, south] = [column >= columns / 2 ? 1 : -1, row >= rows / 2 ? 1 : -1]
        const middle = at(field, column + 0.5, row + 0.5), reach = field.cell / 2 - 1
        const { x, y } = { x: middle.x + east * reach, y: middle.y + south * reach }
        for (const slip of [[{ x: x + east * 14, y }], [{ x, y: y - south * 14 }], []]) {
          const before = await chosen(tab)
          const which = `${label} of ${screen}, slipping to ${JSON.stringify(slip)}`
          await tab.touch({ x, y }, ...slip)
          doesNotMatch(await news(tab), pressed, which)
          deepEqual(await chosen(tab), smudges.includes(label) ? [label] : before, which)
        }
      }
    })
  },
})
