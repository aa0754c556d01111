#!/usr/bin/env node
// What the page does between losing the browser's graphics and getting them back. graphics.mjs
// has what comes back, and says why the two are apart.
import assert from "node:assert/strict"
import { until } from "./support/chromium.mjs"
import { drawings, gpuTest, restartGraphics } from "./support/gpu.mjs"

gpuTest("what's opened while the graphics are away is drawn once they're back", async tab => {
  await tab.next(9)
  await tab.press("Gran")
  await tab.frames()
  const before = await drawings(tab, "canvas")
  await tab.press("Hattie")
  await tab.run(() => document.querySelector("#village").addEventListener("contextlost", () => {
    [...document.querySelectorAll(".names button")].find(name => name.textContent === "Gran").click()
  }))
  await restartGraphics(tab)
  assert.deepEqual(await drawings(tab, "canvas"), before)
})

for (const control of ["Next", "Harvest"]) {
  gpuTest(`after ${control}, the story waits for as long as the graphics are away, and then goes on`, async tab => {
    await tab.next(5)
    const caption = await tab.text(".caption")
    await tab.run(control => {
      const canvas = document.querySelector("#village")
      window.toldUnseen = new Set()
      canvas.addEventListener("contextlost", async () => {
        [...document.querySelectorAll("button")].find(button => button.textContent === control).click()
        while (canvas.getContext("2d").isContextLost()) {
          // The last of these is the first frame with the graphics back, which has the old scene.
          await new Promise(requestAnimationFrame)
          window.toldUnseen.add(document.querySelector(".caption").textContent)
        }
      })
    }, control)
    await restartGraphics(tab)
    assert.deepEqual(await tab.run(() => [...window.toldUnseen]), [caption])
    await until("the story goes on", async () => await tab.text(".caption") !== caption)
  })
}
