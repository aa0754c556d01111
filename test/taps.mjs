#!/usr/bin/env node
// Taps on the picture, with fingertips that are wide enough for the browser to guess at their aim.
import assert from "node:assert/strict"
import { test } from "node:test"
import { withChromium } from "./support/chromium.mjs"
import { doorsteps } from "./support/plan.mjs"

// Taps a point of the plan. Returns whose sheet is up, and the title of any strip that opened.
async function tapOn(tab, x, y, fingerWidth) {
  await tab.tap(await tab.spot(x, y), fingerWidth)
  const seen = [await tab.text(".names [aria-pressed=true]"), await tab.text(".comic h2")]
  if (seen[1]) await tab.press("Close")
  return seen
}

test("Wren's legs bring up Wren, and Gran's house brings up Gran", () => withChromium([], async tab => {
  await tab.visit(390, 750)
  assert.deepEqual(await tapOn(tab, 985, 552, 24), ["Wren", null])
  assert.deepEqual(await tapOn(tab, 985, 660, 24), ["Gran", null])
}))

test("after press 10, a fingertip on Pip brings up Pip, and one on the card opens its strip", () => withChromium([], async tab => {
  await tab.visit(390, 750)
  await tab.next(10)
  assert.deepEqual(await tapOn(tab, 425, 596, 24), ["Pip", null])
  assert.deepEqual(await tapOn(tab, 600, 618, 24), ["Pip", "How it came to be 3 eggs to the favor"])
}))

// Whose feet are where after press 9, when Bram is at Alder's door, in front of a card.
const feet = { ...doorsteps, Bram: [443, 706] }

test("however wide the finger, a tap on somebody's boots or face brings up their sheet alone", () => withChromium([], async tab => {
  await tab.visit(390, 750)
  await tab.next(9)
  for (const fingerWidth of [1, 24, 48]) {
    for (const up of [4, 62]) {
      for (const [who, [x, y]] of Object.entries(feet)) {
        assert.deepEqual(await tapOn(tab, x, y - up, fingerWidth), [who, null])
        assert.equal(await tab.text(".hotspot:hover"), null, `a tap on ${who} outlines something else`)
      }
    }
  }
}))

test("in a heap of debtors who lie over a card, a tap finds whoever is on top there", () => withChromium([], async tab => {
  await tab.visit(390, 750)
  await tab.next(444)
  assert.match(await tab.text(".caption"), /^Mungo calls in 10 favors/)
  for (const [who, x, y] of [["Gran", 743, 372], ["Alder", 788, 326], ["Gran", 788, 360], ["Odile", 788, 346]]) {
    assert.deepEqual(await tapOn(tab, x, y, 24), [who, null])
  }
}))
