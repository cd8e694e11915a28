#!/usr/bin/env node
// On a slow phone, a frame can come between a finger's lifting and its click.
import assert from "node:assert/strict"
import { withTab } from "./chromium.mjs"

await withTab({ width: 390, height: 800, touch: true }, async tab => {
  for (const rate of [1, 4]) {
    await tab.send("Emulation.setCPUThrottlingRate", { rate })
    for (const holdMs of [20, 60, 70, 80, 90, 100, 110, 300]) {
      await tab.visit("/")
      await tab.run(() => scrollTo(0, 0))
      await tab.tap("Slide the word", holdMs)
      assert.deepEqual(await tab.texts(".progress"), ["Step 1 of 148"], `A tap of ${holdMs} ms missed, slowed ${rate} times.`)
    }
  }
})
