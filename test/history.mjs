#!/usr/bin/env node
// The browser's Back button wakes the page as it was left, though a later visit in the same tab may
// have saved another passage.
import assert from "node:assert/strict"
import { withTab } from "./chromium.mjs"

async function changeOther(tab, shift) {
  for (const control of ["Slide the word", "Shift for other"]) await tab.click(control)
  for (const key of [shift, "Enter"]) await tab.press(key)
}

async function pointAt90(tab) {
  await tab.click("See what was read")
  await tab.click(".method-plain .passage span:nth-of-type(91)")
}

// The example that's picked, the step, any shift of the student's, and any error.
const lesson = tab => tab.texts(".examples [aria-pressed=true], .progress, .own, [role=alert]:not(:empty)")

for (const [begin, picked, afterBack, afterStep] of [
  [tab => changeOther(tab, "9"), "DNA", ["DNA", "Entry 1 of 9"], "Entry 2 of 9"],
  [tab => changeOther(tab, "3"), "DNA", ["DNA", "Entry 1 of 9"], "Entry 2 of 9"],
  [tab => tab.set("[aria-label=Progress]", 112), "Overlaps", ["Overlaps", "Entry 1 of 6"], "Entry 2 of 6"],
  [pointAt90, "Overlaps", ["Overlaps", "Entry 1 of 6"], "Entry 2 of 6"],
  [tab => changeOther(tab, "9"), null, ["A spell", "Step 1 of 148", "yours book 11"], "Step 2 of 148"],
]) {
  await withTab({}, async tab => {
    await begin(tab)
    await tab.run(() => { window.wasKept = true })
    await tab.visit("/index.html")
    if (picked) await tab.click(picked)
    await tab.go(-1)
    assert(await tab.run(() => window.wasKept), "The browser loaded the page afresh, so this tests nothing.")
    assert.deepEqual(await lesson(tab), afterBack)
    await tab.click("Step")
    assert.deepEqual(await tab.texts(".progress"), [afterStep])
    await tab.click("Slide the word")
    assert.equal((await tab.texts(".own")).length, picked ? 0 : 1)

    // Now it's the later visit that's out of date.
    await tab.click("Plain’s worst case")
    await tab.go(1)
    assert.deepEqual(await lesson(tab), ["Plain’s worst case", "Entry 1 of 8"])
    await tab.click("Step")
    assert.deepEqual(await tab.texts(".progress"), ["Entry 2 of 8"])
  })
}
