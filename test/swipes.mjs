#!/usr/bin/env node
// Touches that the browser takes for itself, which mustn't cut a strip as well.
import { deepEqual, ok } from "node:assert/strict"
import { run } from "./support/chromium.mjs"

// Sends a touch's events all at once, so that it's over before the page has heard of it.
async function flick(tab, ...moments) {
  const send = (type, touchPoints) => tab.send("Input.dispatchTouchEvent", { type, touchPoints })
  const sent = moments.map((points, index) => send(index ? "touchMove" : "touchStart", points))
  await Promise.all([...sent, send("touchEnd", [])])
  await tab.settle()
}

async function open(tab) {
  await tab.resize(390, 500, { touch: true })
  await tab.open("7")
  return tab.field(7)
}

await run({
  async "a flick from the far scenery up a column scrolls, and cuts nothing"(tab) {
    await open(tab)
    await tab.tap_edge("north")
    const { left, top, bottom, cell } = await tab.field(7)
    const x = left + cell / 2
    await flick(tab, [{ x, y: bottom + cell + 2, radiusX: 16, radiusY: 16 }], [{ x, y: top }])
    deepEqual(await tab.strips(), ["A1–G1"])
    ok(await tab.ask(() => scrollY) > 0)
  },

  async "a pinch with a finger on an edge zooms, and cuts nothing"(tab) {
    for (const is_other_on_canvas of [true, false]) {
      const { left, top, cell } = await open(tab)
      const other = { id: 0, x: left, y: is_other_on_canvas ? top + cell : 20 }
      const slide = [1, 2, 3, 4, 5, 6].map(x => ({ id: 1, x: left + x * cell, y: top + cell / 2 }))
      await flick(tab, ...slide.map(finger => [other, finger]))
      deepEqual(await tab.strips(), [], `the other finger at ${other.y}`)
      ok(await tab.ask(() => visualViewport.scale) > 1)
      await tab.send("Emulation.setPageScaleFactor", { pageScaleFactor: 1 })
    }
  },
})
