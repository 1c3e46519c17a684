#!/usr/bin/env node
// The rules of layout, with the browser's font size set larger. A page test's tab has no such
// setting, so this is a script.
import { withPage } from "./support/chromium.mjs"

const devices = [[360, 360], [360, 500], [375, 553], [667, 375], [844, 390], [768, 1024], [1024, 768]]

// Smaller windows than 1,280 by 720, and a font size that each has room for.
const roomFor = new Map([[[1024, 768], 18], [[1366, 657], 20], [[1279, 719], 22]])
const windows = [...devices, ...roomFor.keys()]

// Both sides of each width and height at which the styles change.
for (const width of [360, 560, 561, 800, 801, 853, 1000, 1001, 1200, 1201, 1279, 1280, 1920]) {
  for (const height of [360, 480, 481, 600, 719, 720, 1000]) windows.push([width, height])
}

// The longest hint, and each notice.
const lines = [
  "Rock gives way slowly. Hold to erupt again, or hurry the years.",
  "This island isn't being kept. Save it to a file from the chart.",
  "The kept island couldn't be read. Nothing is kept until you empty the sea.",
]

const cancel = ".confirm-buttons :not(.primary)"
const questions = {
  "Take back the eruption": "Take back the last eruption?",
  "Empty the sea": "Empty the sea?",
}

// ## In the page

function layoutFaults(lines) {
  const all = selector => [...document.querySelectorAll(selector)]
  const boxOf = selector => document.querySelector(selector).getBoundingClientRect()
  const overlap = (a, b) => a.left < b.right && b.left < a.right && a.top < b.bottom && b.top < a.bottom
  const middle = new DOMRect(innerWidth / 4, innerHeight / 4, innerWidth / 2, innerHeight / 2)
  const panels = ["header", ".controls", "figure", ".corner", ".hint"]
  const words = document.querySelector(".hint").firstChild
  const faults = new Set()
  for (const line of lines) {
    words.data = line
    if (overlap(boxOf(".hint"), middle)) faults.add(`"${line}" is in the middle`)
    for (const [k, panel] of panels.entries()) {
      const box = boxOf(panel)
      if (box.left < 0 || box.top < 0 || box.right > innerWidth || box.bottom > innerHeight) {
        faults.add(`${panel} is cut off`)
      }

      for (const other of panels.slice(0, k)) {
        if (overlap(box, boxOf(other))) faults.add(`${panel} overlaps ${other}`)
      }
    }

    for (const part of all(".hint, header, figcaption, .corner .caption")) {
      if (part.scrollWidth > part.clientWidth) faults.add(`"${part.textContent}" spills out`)
    }
  }

  for (const button of all(".controls button, .corner")) {
    const box = button.getBoundingClientRect()
    const front = document.elementFromPoint(box.x + box.width / 2, box.y + box.height / 2)
    if (!button.contains(front) && !front?.contains(button)) faults.add(`"${button.ariaLabel}" is covered`)
  }

  return [...faults]
}

// The list of centuries scrolls, so it's left out.
function dialogFaults() {
  const dialog = document.querySelector("dialog[open]")
  const faults = []
  for (const button of dialog.querySelectorAll(":not(.centuries) > button")) {
    const box = button.getBoundingClientRect()
    const front = document.elementFromPoint(box.x + box.width / 2, box.y + box.height / 2)
    if (!button.contains(front)) faults.push(`"${button.ariaLabel ?? button.textContent}" is out of reach`)
  }

  return faults
}

// The size of each piece of text in the panels, apart from the chart's years, which go by its scale.
function textSizes() {
  const texts = document.querySelectorAll("h1, .date *, dt, dd, .hint, figcaption *, .caption, small")
  return [...texts].map(text => parseFloat(getComputedStyle(text).fontSize))
}

// ## The test

function sizeFaults(sizes, sizesAt16, fontSize, size) {
  const room = size[0] >= 1280 && size[1] >= 720 ? Infinity : roomFor.get(size) ?? 16
  const [least, most] = [Math.min(fontSize, room) / 16, fontSize / 16]
  const growths = sizes.map((pixels, k) => pixels / sizesAt16[k])
  const wrong = growths.find(growth => !(least - 0.001 <= growth && growth <= most + 0.001))
  return wrong === undefined ? [] : [`some text is ${wrong} times its size at 16 px`]
}

// The pointer rests on each button until its tooltip is up, and goes straight from one to the next.
async function clickFaults(tab) {
  await tab.click("#sea")
  await tab.waitUntil(() => !document.querySelector(".controls :disabled"))
  for (const [label, question] of Object.entries(questions)) {
    const button = `[aria-label="${label}"]`
    await tab.click(button)
    const asked = await tab.run(() => document.querySelector("dialog[open] h2")?.textContent)
    if (asked !== question) return [`a click on "${label}" asks ${asked ?? "nothing"}`]

    await tab.click(cancel)
    await tab.waitUntil(() => !document.querySelector("dialog[open]"))
    await tab.hover(button)
    await tab.waitUntil(tip => document.querySelector("[role=tooltip]")?.textContent === tip, label)
  }

  return []
}

await withPage(async tab => {
  function report(fontSize, [width, height], faults) {
    for (const fault of faults) {
      console.log(`${width} by ${height} at ${fontSize} px: ${fault}`)
      process.exitCode = 1
    }
  }

  // The page opens in the year 2, and goes on once it has a GPU.
  await tab.resize(900, 600)
  await tab.waitUntil(() => document.querySelector(".date b")?.textContent.split(" ")[1] > 2)

  for (const size of windows) {
    await tab.resize(...size)
    await tab.setFontSize(16)
    const sizesAt16 = await tab.run(textSizes)
    for (const fontSize of [16, 17, 18, 20, 22, 24]) {
      await tab.setFontSize(fontSize)
      report(fontSize, size, await tab.run(layoutFaults, lines))
      report(fontSize, size, sizeFaults(await tab.run(textSizes), sizesAt16, fontSize, size))
    }
  }

  for (const size of devices) {
    await tab.resize(...size)
    for (const fontSize of [20, 24]) {
      await tab.setFontSize(fontSize)
      report(fontSize, size, await clickFaults(tab))
    }
  }

  await tab.setFontSize(24)
  for (const [opener, closer] of [["Empty the sea", cancel], ["Open the chart", "[aria-label=Close]"]]) {
    await tab.click(`[aria-label="${opener}"]`)
    await tab.waitUntil(() => !!document.querySelector("dialog[open]"))
    for (const size of windows) {
      await tab.resize(...size)
      report(24, size, await tab.run(dialogFaults))
    }

    await tab.click(closer)
    await tab.waitUntil(() => !document.querySelector("dialog[open]"))
  }
})
