#!/usr/bin/env node
// Taps on the picture, with fingertips that are wide enough for the browser to guess at their aim.
import assert from "node:assert/strict"
import { test } from "node:test"
import { sleep, withChromium } from "./support/chromium.mjs"

// Taps a point of the plan. Returns whose sheet is up, and the title of any strip that opened.
async function tapOn(tab, x, y, fingerWidth) {
  await tab.tap(await tab.spot(x, y), fingerWidth)
  const seen = [await tab.text(".names [aria-pressed=true]"), await tab.text(".comic h2")]
  if (seen[1]) await tab.press("Close")

  // A second tap that came sooner would zoom the picture.
  await sleep(350)
  return seen
}

test("Wren's legs bring up Wren, and Gran's house brings up Gran", () => withChromium([], async tab => {
  await tab.visit(390, 750)
  assert.deepEqual(await tapOn(tab, 985, 552, 24), ["Wren", null])
  assert.deepEqual(await tapOn(tab, 985, 660, 24), ["Gran", null])
}))

test("after press 10, a fingertip on Pip brings up Pip, and one on the card opens its strip", () => withChromium([], async tab => {
  await tab.visit(390, 750)
  await tab.next(10)
  assert.deepEqual(await tapOn(tab, 425, 596, 24), ["Pip", null])
  assert.deepEqual(await tapOn(tab, 600, 618, 24), ["Pip", "How it came to be 3 eggs to the favor"])
}))
