#!/usr/bin/env node
// Reads the lesson's marks from pictures of the page, in a light and a dark high-contrast theme.
import assert from "node:assert/strict"
import { withTab } from "./chromium.mjs"
import { goToEntry, goToStep } from "./lesson.mjs"

// Takes a picture, and gives a function that reads it at each match of a selector. `down` is a share
// of the match's height, and `across` of its width. The top edge is clear of any letter.
async function picture(tab) {
  const { data } = await tab.send("Page.captureScreenshot")
  await tab.run(async data => {
    const image = await createImageBitmap(new Blob([Uint8Array.from(atob(data), byte => byte.charCodeAt())]))
    window.pen = new OffscreenCanvas(image.width, image.height).getContext("2d")
    pen.drawImage(image, 0, 0)
  }, data)

  return (selector, down = 0.08, across = 0.5) => tab.run((selector, down, across) =>
    [...document.querySelectorAll(selector)].map(match => {
      const { x, y, width, height } = match.getClientRects()[0]
      return [...pen.getImageData(x + width * across, y + height * down, 1, 1).data.slice(0, 3)]
    }), selector, down, across)
}

const differ = (a, b) => a.some((channel, i) => Math.abs(channel - b[i]) >= 32)
const allDiffer = colors => colors.every((color, i) => colors.slice(0, i).every(other => differ(color, other)))
const unlike = (colors, usual) => colors.flatMap((color, i) => differ(color, usual) ? [i] : [])
const theOddOnes = colors => unlike(colors, colors[0])

async function checkShading(tab) {
  await tab.click("See what was read")
  let read = await picture(tab)
  const key = await read(".legend li"), labels = await tab.texts(".legend li")
  assert(allDiffer(key), "Two of the key's shades look the same.")
  const shadesAt = async (method, positions) => {
    const shades = await read(`.method-${method} .passage span`)
    return positions.map(position => labels[key.findIndex(color => !differ(color, shades[position]))])
  }

  assert.deepEqual(await shadesAt("plain", [10, 5]), ["3–4", "2"])
  assert.deepEqual(await shadesAt("kmp", [10, 5]), ["1", "1"])
  assert.deepEqual(await shadesAt("horspool", [10, 5]), ["1", "never"])

  const [wedge] = await read(".legend .begins", 0.75, 0.01)
  for (const method of ["plain", "kmp", "horspool"]) {
    const corners = await read(`.method-${method} .passage span`, 0.84, 0.12)
    assert.deepEqual(corners.flatMap((color, i) => differ(color, wedge) ? [] : [i]), [53, 60])
  }

  const colorsOf = (selector, property) => tab.run((selector, property) =>
    [...document.querySelectorAll(selector)].map(match => getComputedStyle(match)[property]), selector, property)
  const names = await colorsOf(".chart li", "color")
  assert.equal(new Set(names).size, 3)
  assert.deepEqual(names, await colorsOf(".chart polyline", "stroke"))

  await tab.click("Plain’s worst case")
  await tab.click("See what was read")
  read = await picture(tab)
  assert.deepEqual(await shadesAt("plain", [0, 1, 2, 4]), ["1", "2", "3–4", "5–8"])
}

async function checkLanes(tab) {
  await tab.click("A spell")
  await goToStep(tab, 29)
  assert.deepEqual(await tab.texts(".progress"), ["Step 29 of 148"])
  let read = await picture(tab)
  const dots = await read(".method-kmp .dot", 0.5), key = await read(".legend .dot", 0.5)
  assert.deepEqual(theOddOnes(dots.slice(0, 25)), [5, 6, 7, 8, 9, 10, 12, 23, 24])
  assert(allDiffer([dots[0], dots[5], dots[30]]) && allDiffer(key) && !differ(dots[5], key[2]))
  const tiles = await read(".method-kmp .column .tile")
  assert(differ(tiles[26], tiles[25]) && differ(tiles[26], tiles[27]))
  assert.deepEqual(theOddOnes(await read(".method-kmp .shift")), [4])

  await tab.click(".method-kmp [aria-label='Why was position 7 skipped?']")
  read = await picture(tab)
  assert.deepEqual(theOddOnes((await read(".method-kmp .column .tile")).slice(0, 30)), [8])
}

async function checkTables(tab) {
  await goToEntry(tab, 7)
  assert.deepEqual(await tab.texts(".progress"), ["Entry 7 of 12"])
  const read = await picture(tab)
  assert.deepEqual(theOddOnes(await read(".method-kmp .shift")), [6])
  const [unmarked] = await read(".method-kmp .rung:nth-child(2) .tile")
  const [same] = await read(".method-kmp .mark-same"), clashes = await read(".method-kmp .mark-differs")
  assert(clashes.length == 4 && clashes.every(clash => allDiffer([unmarked, same, clash])))
}

// The window has room for a whole chapter.
for (const scheme of ["light", "dark"]) {
  await withTab({ height: 1600 }, async tab => {
    await tab.setColors(scheme, { isForced: true })
    for (const check of [checkShading, checkLanes, checkTables]) await check(tab)
  })
}
