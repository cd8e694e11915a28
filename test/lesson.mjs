// The moves through a lesson that the scripts share.
import assert from "node:assert/strict"

// The slider counts from 0, through the tables' entries and then the steps.
async function slideTo(tab, index, label) {
  await tab.set("[aria-label=Progress]", index)
  const [progress] = await tab.texts(".progress")
  assert.equal(progress.split(" of ")[0], label)
}

export const goToEntry = (tab, number) => slideTo(tab, number - 1, `Entry ${number}`)

// The longest table is KMP's, which has one more entry than the word has characters.
export async function goToStep(tab, number) {
  const wordSize = await tab.run(() => document.querySelector(".word input").value.length)
  await slideTo(tab, wordSize + number, `Step ${number}`)
}

// This types one digit over Horspool's shift for "other", and leaves the focus in its cell.
export async function changeOther(tab, digit) {
  for (const control of ["Slide the word", "Shift for other"]) await tab.click(control)
  for (const key of [digit, "Enter"]) await tab.press(key)
}

export async function pointAt(tab, method, position) {
  await tab.click("See what was read")
  await tab.click(`.method-${method} .passage span:nth-of-type(${position + 1})`)
}
