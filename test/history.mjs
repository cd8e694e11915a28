#!/usr/bin/env node
// The browser's Back button wakes the page as it was left, though a later visit in the same tab may
// have saved another passage.
import assert from "node:assert/strict"
import { withTab } from "./chromium.mjs"
import { changeOther, goToEntry, goToStep, pointAt } from "./lesson.mjs"

async function awayAndBack(tab, whileAway) {
  await tab.run(() => { window.wasKept = true })
  await tab.visit("/index.html")
  await whileAway()
  await tab.go(-1)
  assert(await tab.run(() => window.wasKept), "The browser loaded the page afresh, so this tests nothing.")
}

// The example that's picked, the step, any shift of the student's, and any error.
const lesson = tab => tab.texts(".examples [aria-pressed=true], .progress, .own, [role=alert]:not(:empty)")

for (const [begin, picked, afterBack, afterStep] of [
  [tab => changeOther(tab, "9"), "DNA", ["DNA", "Entry 1 of 9"], "Entry 2 of 9"],
  [tab => changeOther(tab, "3"), "DNA", ["DNA", "Entry 1 of 9"], "Entry 2 of 9"],
  [tab => goToStep(tab, 101), "Overlaps", ["Overlaps", "Entry 1 of 6"], "Entry 2 of 6"],
  [tab => pointAt(tab, "plain", 90), "Overlaps", ["Overlaps", "Entry 1 of 6"], "Entry 2 of 6"],
  [tab => changeOther(tab, "9"), null, ["A spell", "Step 1 of 148", "yours book 11"], "Step 2 of 148"],
]) {
  await withTab({}, async tab => {
    await begin(tab)
    await awayAndBack(tab, () => picked && tab.click(picked))
    assert.deepEqual(await lesson(tab), afterBack)
    await tab.click("Step")
    assert.deepEqual(await tab.texts(".progress"), [afterStep])
    await tab.click("Slide the word")
    assert.equal((await tab.texts(".own")).length, picked ? 0 : 1)

    // Now it's the later visit that's out of date.
    await tab.click("Plain’s worst case")
    await tab.go(1)
    assert.deepEqual(await lesson(tab), ["Plain’s worst case", "Entry 1 of 8"])
    await tab.click("Step")
    assert.deepEqual(await tab.texts(".progress"), ["Entry 2 of 8"])
  })
}

// Each of these leaves something on the page that a reload would forget.
const activities = {
  building: tab => goToEntry(tab, 11),
  playing: tab => tab.click("Play"),
  typing: async tab => { await tab.click("Shift for c"); await tab.press("2") },
  sliding: tab => tab.click("Progress"),
  pointing: tab => pointAt(tab, "plain", 90),
}

const changes = {
  example: tab => tab.click("DNA"),
  word: tab => tab.set(".word input", "bra"),
  noWord: tab => tab.set(".word input", ""),
  passage: tab => tab.set("textarea", "abracadabra!"),
  case: tab => tab.click("[type=checkbox]"),
  table: tab => tab.set(".kmp-table select", "knuth"),
  setAside: async tab => { await tab.set("textarea", "mine"); await tab.click("A spell") },
}

// The second chapter is where a changed shift would show.
async function screens(tab) {
  const read = () => tab.run(() => [
    ...document.body.innerText.split("\n"),
    ...[...document.querySelectorAll("input, textarea, select")].map(field => `${field.value} ${field.checked}`),
  ])
  const first = await read()
  if (first.includes("Slide the word")) await tab.click("Slide the word")
  return [first, await read()]
}

const trials = [
  ...Object.keys(activities).map(activity => [activity, "example"]),
  ...Object.keys(changes).map(change => ["pointing", change]),
]

// Whatever was going on, and whatever the later visit saved, the page is as a reload would show it.
await withTab({}, async tab => {
  for (const [activity, change] of trials) {
    await tab.run(() => sessionStorage.clear())
    await tab.visit("/")
    await changeOther(tab, "9")
    await tab.set("[aria-label=Speed]", "slow")
    await activities[activity](tab)
    await awayAndBack(tab, () => changes[change](tab))
    const woken = await screens(tab)
    await tab.visit("/")
    assert.deepEqual(woken, await screens(tab), `After ${activity} and a change of ${change}, Back isn't like a reload.`)
  }
})
