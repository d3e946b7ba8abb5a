// What the scripts that touch the page share.

// What the tickets and the message say once an edge has been pressed, whether it's cut or refused.
export const pressed = /[A-G]\d–|(north|east|south|west) edge/
export const news = async tab => (await tab.texts(".ticket .strip, [role=status]")).join(" ")

// Calls `test` on fields of three shapes, on phones that are held both ways and on a tablet.
export async function on_each_screen(tab, test) {
  for (const [key, columns, rows, width, height] of [
    ["vast-200012", 7, 7, 320, 568],
    ["12", 7, 7, 390, 800],
    ["7", 7, 4, 667, 375],
    ["4", 4, 4, 768, 1024],
  ]) {
    await tab.resize(width, height, { touch: true })
    const open = async () => {
      await tab.open(key)
      await tab.ask(() => document.querySelector(".stage").scrollIntoView({ block: "center" }))
      await tab.settle()
    }

    await open()
    await test({ open, columns, rows, screen: `field ${key} at ${width} by ${height}` })
  }
}
