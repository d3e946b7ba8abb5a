#!/usr/bin/env node
// A page test can only drag with the left button.
import { deepEqual } from "node:assert/strict"
import { run } from "./support/chromium.mjs"

async function drag_from_a1_to_d1(tab, button) {
  const { left, top, right, cell } = await tab.field(4)
  const send = (type, x) =>
    tab.send("Input.dispatchMouseEvent", { type, x, y: top + cell / 2, button, clickCount: 1 })
  await send("mousePressed", left + cell / 2)
  await send("mouseMoved", right - cell / 2)
  await send("mouseReleased", right - cell / 2)
  await tab.settle()
}

await run({
  async "a drag with the right button cuts nothing, and one with the left cuts"(tab) {
    await tab.resize(1280, 800, { touch: false })
    await tab.open("1")
    await drag_from_a1_to_d1(tab, "right")
    deepEqual(await tab.strips(), [])
    await drag_from_a1_to_d1(tab, "left")
    deepEqual(await tab.strips(), ["A1–D1"])
  },
})
