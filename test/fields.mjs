#!/usr/bin/env node
// A touch screen makes buttons larger, and a mouse's scroll bar makes a dialog narrower.
import { deepEqual } from "node:assert/strict"
import { run } from "./support/chromium.mjs"

// This runs in the page, and names whatever in the dialog is cut off or sticks out.
function find_clipped() {
  const holds = (outer, inner) => {
    const [a, b] = [outer, inner].map(part => part.getBoundingClientRect())
    return b.left > a.left - 0.5 && b.right < a.right + 0.5 && b.top > a.top - 0.5 && b.bottom < a.bottom + 0.5
  }

  const dialog = document.querySelector("dialog"), { left, right } = dialog.getBoundingClientRect()
  const buttons = [...dialog.querySelectorAll("button")]
  const clipped = buttons.filter(button => {
    const words = new Range()
    words.selectNodeContents(button)
    return !holds(button, words) || !holds(button.closest(".fields") ?? button, button)
  })

  const fits = left >= 0 && right <= innerWidth && dialog.scrollWidth <= dialog.clientWidth
  return { buttons: buttons.length, clipped: clipped.map(button => button.textContent), fits }
}

async function try_each_width(tab, touch) {
  await tab.resize(320, 568, { touch })
  await tab.open("1")
  await tab.press("Fields")
  await tab.ask(() => Promise.allSettled(document.getAnimations().map(one => one.finished)))
  for (let width = 320; width <= 1440; width += width < 480 ? 2 : 24) {
    await tab.resize(width, 568, { touch })
    deepEqual({ width, ...await tab.ask(find_clipped) }, { width, buttons: 17, clipped: [], fits: true })
  }
}

await run({
  "every button in Fields is whole at any width, with touch": tab => try_each_width(tab, true),
  "every button in Fields is whole at any width, with a mouse": tab => try_each_width(tab, false),
})
