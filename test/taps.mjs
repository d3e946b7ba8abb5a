#!/usr/bin/env node
// A browser moves a wide finger's tap to a button that's near it, which mustn't cut a strip.
import { deepEqual } from "node:assert/strict"
import { run } from "./support/chromium.mjs"

const chosen = tab => tab.texts(".smudge[aria-pressed=true]")

// A point of the field, in cells from its north-west corner.
const at = (field, x, y) => ({ x: field.left + x * field.cell, y: field.top + y * field.cell })

await run({
  async "a tap on a smudge beside the east button chooses it, and a tap on the button cuts"(tab) {
    for (const [width, height] of [[320, 568], [360, 800], [390, 800]]) {
      await tab.resize(width, height, { touch: true })
      await tab.open("vast-200012")
      const field = await tab.field(7)
      await tab.touch(at(field, 4.5, 1.5))
      deepEqual(await chosen(tab), ["E2: ?"])
      await tab.touch({ ...at(field, 7, 3.5), x: field.right - 3 })
      deepEqual([await chosen(tab), await tab.strips()], [["G4: ?"], []])
      await tab.tap(".east")
      deepEqual(await tab.strips(), ["G1–G7"])
    }
  },

  async "so does a tap beside that button's corner"(tab) {
    await tab.resize(320, 568, { touch: true })
    await tab.open("12")
    const field = await tab.field(7)
    await tab.touch({ ...at(field, 7, 2.8), x: field.right - 3 })
    deepEqual([await chosen(tab), await tab.strips()], [["G3: ?"], []])
  },
})
