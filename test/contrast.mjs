#!/usr/bin/env node
// In a high-contrast theme, any two elements of a kind that the ordinary colors tell apart still look
// different, and every text stands out from what's behind it. This names no mark, so it covers new ones.
import assert from "node:assert/strict"
import { withTab } from "./chromium.mjs"
import { changeOther, goToEntry, goToStep, pointAt } from "./lesson.mjs"

// This runs in the page, and gives the colors that each element is drawn in.
function readLooks() {
  const pen = new OffscreenCanvas(1, 1).getContext("2d", { willReadFrequently: true })
  const layered = layers => {
    for (const [color, opacity = 1] of layers) {
      Object.assign(pen, { fillStyle: color, globalAlpha: opacity }).fillRect(0, 0, 1, 1)
    }

    return [...pen.getImageData(0, 0, 1, 1).data.slice(0, 3)]
  }

  const page = [getComputedStyle(document.body).backgroundColor]
  const opacityOf = element => element ? getComputedStyle(element).opacity * opacityOf(element.parentElement) : 1
  const behind = element => element == document.body ? [page]
    : [...behind(element.parentElement), [getComputedStyle(element).backgroundColor, opacityOf(element)]]

  return [...document.querySelectorAll("main :not(.glyph *)")].map(element => {
    const style = getComputedStyle(element), opacity = opacityOf(element)
    if (!element.checkVisibility() || opacity == 0 || element.closest(":disabled, .sr-only")) return null

    const background = layered(behind(element))
    const over = (color, ground = behind(element)) => layered([...ground, [color, opacity]])
    const hasText = element.matches("input:not([type]), textarea")
      || [...element.childNodes].some(node => node.nodeType == Node.TEXT_NODE && node.data.trim())

    // Where colors are forced, the browser puts a plate of the page's color behind the text.
    const isOnPlate = matchMedia("(forced-colors: active)").matches && style.forcedColorAdjust == "auto"
    const drawn = [
      hasText && style.color,
      parseFloat(style.borderTopWidth) && style.borderTopColor,
      parseFloat(style.borderBottomWidth) && style.borderBottomColor,
      style.outlineStyle != "none" && style.outlineColor,
      style.boxShadow.match(/\w+\(.*?\)/)?.[0],
      style.backgroundImage.match(/rgb\(.*?\)/)?.[0],
      ...[style.fill, style.stroke].map(paint => element.matches("rect, polyline") && paint != "none" && paint),
    ]

    return {
      name: `${element.localName}.${[...element.classList].join(".")} "${element.textContent.slice(0, 20)}"`,
      kind: `${element.parentElement.closest("[class]")?.classList[0]} ${element.localName}`,
      colors: [background, ...drawn.map(color => color ? over(color) : background)].flat(),
      text: hasText && (isOnPlate ? [over(style.color, [page]), layered([page])] : [over(style.color), background]),
    }
  })
}

const distance = (a, b) => Math.max(...a.colors.map((channel, i) => Math.abs(channel - b.colors[i])))

// These two are WCAG's.
function luminance(color) {
  const [red, green, blue] = color.map(channel => channel / 255)
    .map(share => share <= 0.04045 ? share / 12.92 : ((share + 0.055) / 1.055) ** 2.4)
  return 0.2126 * red + 0.7152 * green + 0.0722 * blue
}

function contrast(colors) {
  const [darker, lighter] = colors.map(luminance).sort((a, b) => a - b)
  return (lighter + 0.05) / (darker + 0.05)
}

function findFaults(ordinary, forced) {
  const faults = [], seen = new Map()
  for (const [i, look] of forced.entries()) {
    if (!look || !ordinary[i]) continue
    if (look.text && contrast(look.text) < 4.5) faults.push(`${look.name} is hard to read`)
    for (const j of seen.values()) {
      const isLost = distance(ordinary[i], ordinary[j]) >= 24 && distance(look, forced[j]) < 24
      if (look.kind == forced[j].kind && isLost) faults.push(`${look.name} looks like ${forced[j].name}`)
    }

    // One of each look is enough to compare the rest with.
    seen.set(`${look.kind} ${look.colors} ${ordinary[i].colors}`, i)
  }

  return faults
}

const scenes = {
  "a table being built": tab => goToEntry(tab, 7),
  "Knuth's table": async tab => {
    await tab.set(".kmp-table select", "knuth")
    await goToEntry(tab, 7)
  },
  "a changed shift and a refusal": async tab => {
    await changeOther(tab, "9")
    for (const key of ["0", "Enter"]) await tab.press(key)
  },
  "a mismatch after some jumps": tab => goToStep(tab, 29),
  "a skip": tab => tab.click(".method-kmp [aria-label='Why was position 7 skipped?']"),
  "kept letters and a finished lane": tab => goToStep(tab, 74),
  "a character's story": tab => pointAt(tab, "kmp", 7),
  "an attempt": async tab => {
    await tab.run(() => document.querySelector(".method-kmp [role=grid]").focus())
    await tab.press("ArrowDown")
  },
  "every shade": async tab => {
    await tab.set("textarea", "a".repeat(20) + "b")
    await tab.set(".word input", "a".repeat(9) + "b")
    await tab.click("See what was read")
  },
  "advice": tab => tab.set(".word input", ""),
}

const faults = new Set()
await withTab({}, async tab => {
  for (const [scene, arrange] of Object.entries(scenes)) {
    await arrange(tab)
    for (const scheme of ["light", "dark"]) {
      const looks = []
      for (const isForced of [false, true]) {
        await tab.setColors(scheme, { isForced })
        looks.push(await tab.run(readLooks))
      }

      for (const fault of findFaults(...looks)) faults.add(`${scheme}, ${scene}: ${fault}`)
    }
  }
})

assert(faults.size == 0, `${faults.size} faults, such as:\n${[...faults].slice(0, 40).join("\n")}`)
