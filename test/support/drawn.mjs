// Reads what the tab has drawn: its pixels, and where its characters are.
import { command, inPage } from "./browser.mjs"

// Each area is [x, y, width, height] in the window. For each, this gives its pixels as [r, g, b].
export async function pixelsIn(areas) {
  const { data } = await command("Page.captureScreenshot")
  return inPage(decode, data, areas)
}

// A step for `inPage`, since Node can't decode a picture.
async function decode(screenshot, areas) {
  const bytes = Uint8Array.from(atob(screenshot), letter => letter.charCodeAt(0))
  const screen = await createImageBitmap(new Blob([bytes]))
  const pen = new OffscreenCanvas(screen.width, screen.height).getContext("2d")
  pen.drawImage(screen, 0, 0)
  return areas.map(area => {
    const { data } = pen.getImageData(...area)
    return Array.from({ length: data.length / 4 }, (_, i) => [...data.slice(4 * i, 4 * i + 3)])
  })
}

// Each line of text in what matches `selector`, as a list of { letter, x }. That has the characters
// which `wanted` matches, in the order that they're written.
export async function linesIn(selector, wanted = /./su) {
  const lines = await inPage(measure, selector, wanted.source, wanted.flags)
  return lines.map(({ letters, xs }) => letters.map((letter, i) => ({ letter, x: xs[i] })))
}

// A line's characters, in the order that they're drawn.
export const fromLeft = line => line.toSorted((a, b) => a.x - b.x).map(it => it.letter).join("")

// A step for `inPage`. A line ends with its block, or where the next character is below the last.
function measure(selector, source, flags) {
  const [wanted, lines] = [new RegExp(source, `${flags}g`), []]
  for (const element of document.querySelectorAll(selector)) {
    const nodes = document.createTreeWalker(element, NodeFilter.SHOW_TEXT)
    for (let node, last; (node = nodes.nextNode()); ) {
      let block = node.parentElement
      while (/^(inline|contents)$/.test(getComputedStyle(block).display)) block = block.parentElement
      for (const { 0: letter, index } of node.data.matchAll(wanted)) {
        const range = new Range()
        range.setStart(node, index)
        range.setEnd(node, index + letter.length)
        const { x, top, bottom, width } = range.getBoundingClientRect()
        if (width === 0) continue
        if (last?.block !== block || (top + bottom) / 2 > last.bottom) lines.push({ letters: [], xs: [] })
        lines.at(-1).letters.push(letter)
        lines.at(-1).xs.push(x + width / 2)
        last = { block, bottom }
      }
    }
  }

  return lines
}
