#!/usr/bin/env node
// The canvas takes taps too, and mustn't draw a wide finger off a button.
import { match } from "node:assert/strict"
import { run } from "./support/chromium.mjs"
import { news, on_each_screen, pressed } from "./support/screens.mjs"

await run({
  async "a tap on any side of an edge's button presses it"(tab) {
    await on_each_screen(tab, async ({ open, screen }) => {
      for (const edge of ["north", "east", "south", "west"]) {
        for (const [across, down] of [[0.05, 0.5], [0.95, 0.5], [0.5, 0.05], [0.5, 0.95]]) {
          const { x, y, width, height } = await tab.edge_button(edge)
          await tab.touch({ x: x + width * across, y: y + height * down })
          match(await news(tab), pressed, `${edge} of ${screen}, at ${across} and ${down}`)
          await open()
        }
      }
    })
  },
})
