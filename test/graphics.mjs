#!/usr/bin/env node
// The browser's graphics restart, as they do when a driver resets, and wipe every canvas. These
// tests are of what comes back, and outage.mjs has the time in between. They're two scripts because
// each test starts a browser, and together they would pass the minute that a script may take.
import assert from "node:assert/strict"
import { drawings, gpuTest, restartGraphics } from "./support/gpu.mjs"

// Whether Wren's teal coat is at her doorstep.
function isWrenDrawn(tab) {
  return tab.run(() => {
    const canvas = document.querySelector("#village"), scale = canvas.width / 1200
    const pen = new OffscreenCanvas(1, 1).getContext("2d")
    pen.drawImage(canvas, Math.round(-985 * scale), Math.round(-515 * scale))
    const [red, , blue] = pen.getImageData(0, 0, 1, 1).data
    return blue > red + 50
  })
}

gpuTest("after press 9, the village and Hattie's buttons come back, and press 22 is drawn", async tab => {
  await tab.next(9)
  const before = await drawings(tab, "#village, .neighbor canvas")
  assert.equal(before.length, 1 + 18)
  assert.ok(await isWrenDrawn(tab))
  await restartGraphics(tab)
  assert.deepEqual(await drawings(tab, "#village, .neighbor canvas"), before)
  await tab.next(13)
  assert.match(await tab.text(".rates"), /7 buttons to the favor/)
  assert.ok(await isWrenDrawn(tab))
})

gpuTest("an open strip's panels come back", async tab => {
  await tab.next(9)
  await tab.press("Why so many buttons to the favor?")
  await tab.frames()
  const before = await drawings(tab, ".strip canvas")
  assert.equal(before.length, 4)
  await restartGraphics(tab)
  assert.deepEqual(await drawings(tab, ".strip canvas"), before)
})

gpuTest("every canvas on the page is just as it was, after one restart and after another", async tab => {
  await tab.next(9)
  await tab.press("Pick one for me")
  await tab.press("Why so many eggs to the favor?")
  await tab.frames()
  const before = await drawings(tab, "canvas")
  for (const _ of [1, 2]) {
    await restartGraphics(tab)
    assert.deepEqual(await drawings(tab, "canvas"), before)
  }
})
