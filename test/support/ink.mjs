// Reads a screenshot, since with forced colors what's painted can differ from the computed style.

// This runs in the page. A text's `ground` is the luminance of the commonest color on its button,
// or on its ticket's stub. `ink` is the share of its box that has a contrast with that of at least
// 4.5 to 1.
async function measure(png, selector) {
  const picture = await createImageBitmap(new Blob([Uint8Array.from(atob(png), c => c.charCodeAt(0))]))
  const pen = new OffscreenCanvas(picture.width, picture.height).getContext("2d")
  pen.drawImage(picture, 0, 0)

  const linear = byte => byte <= 10 ? byte / 3294.6 : ((byte / 255 + 0.055) / 1.055) ** 2.4
  const luminance = ([r, g, b]) => 0.2126 * linear(r) + 0.7152 * linear(g) + 0.0722 * linear(b)
  const contrast = (one, other) => (Math.max(one, other) + 0.05) / (Math.min(one, other) + 0.05)

  const shades_in = part => {
    const { x, y, width, height } = part.getBoundingClientRect()
    const { data } = pen.getImageData(...[x, y, width, height].map(side => side * devicePixelRatio))
    return Array.from({ length: data.length / 4 }, (_, at) => luminance(data.subarray(4 * at)))
  }

  return [...document.querySelectorAll(selector)].map(element => {
    const range = new Range()
    range.selectNodeContents([...element.childNodes].find(node => node instanceof Text && node.data))
    const [ground] = [...Map.groupBy(shades_in(element.closest(".turn, button")), shade => shade).values()]
      .reduce((most, some) => some.length > most.length ? some : most)
    const shades = shades_in(range)
    const ink = shades.filter(shade => contrast(shade, ground) >= 4.5).length / shades.length
    return { text: range.toString(), ground, ink }
  })
}

export async function read_ink(tab, selector) {
  await tab.ask(() => Promise.allSettled(document.getAnimations().map(one => one.finished)))
  const { data } = await tab.send("Page.captureScreenshot", { optimizeForSpeed: true })
  return tab.ask(measure, data, selector)
}

// Faint letters have no ink, and a blot has too much.
export const is_readable = ({ ink }) => 0.03 < ink && ink < 0.45

export function force_colors(tab, theme) {
  const features = [
    { name: "forced-colors", value: "active" },
    { name: "prefers-color-scheme", value: theme },

    // No replay then starts by itself, and moves the current ticket on while it's being read.
    { name: "prefers-reduced-motion", value: "reduce" },
  ]

  return tab.send("Emulation.setEmulatedMedia", { features })
}
