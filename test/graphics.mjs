#!/usr/bin/env node
// The browser's graphics restart, as they do when a driver resets, and wipe every canvas.
import assert from "node:assert/strict"
import { test } from "node:test"
import { until, withChromium } from "./support/chromium.mjs"

const onTheGpu = [
  "--use-angle=swiftshader",
  "--enable-unsafe-swiftshader",
  "--ignore-gpu-blocklist",
  "--enable-gpu-rasterization",
]

// Chromium gives up on a GPU that keeps crashing, so each test has a browser of its own.
function gpuTest(title, steps) {
  test(title, () => withChromium(onTheGpu, async tab => {
    await tab.visit(1000, 640, { isPhone: false })
    await steps(tab)
  }))
}

async function restartGraphics(tab) {
  await tab.run(() => {
    window.isBack = false
    document.querySelector("#village").addEventListener("contextrestored", () => window.isBack = true)
  })
  await tab.tellBrowser("Browser.crashGpuProcess")
  await until("the graphics return", () => tab.run(() => window.isBack
    && [...document.querySelectorAll("canvas")].every(canvas => !canvas.getContext("2d").isContextLost())))
  await tab.frames()
}

// A digest of the pixels of each canvas that matches.
function drawings(tab, selector) {
  return tab.run(selector => Promise.all([...document.querySelectorAll(selector)].map(async canvas => {
    const digest = await crypto.subtle.digest("SHA-256", new TextEncoder().encode(canvas.toDataURL()))
    return new Uint32Array(digest)[0]
  })), selector)
}

// Whether Wren's teal coat is at her doorstep.
function isWrenDrawn(tab) {
  return tab.run(() => {
    const canvas = document.querySelector("#village"), scale = canvas.width / 1200
    const pen = new OffscreenCanvas(1, 1).getContext("2d")
    pen.drawImage(canvas, Math.round(-985 * scale), Math.round(-515 * scale))
    const [red, , blue] = pen.getImageData(0, 0, 1, 1).data
    return blue > red + 50
  })
}

gpuTest("after press 9, the village and Hattie's buttons come back, and press 22 is drawn", async tab => {
  await tab.next(9)
  const before = await drawings(tab, "#village, .neighbor canvas")
  assert.equal(before.length, 1 + 18)
  assert.ok(await isWrenDrawn(tab))
  await restartGraphics(tab)
  assert.deepEqual(await drawings(tab, "#village, .neighbor canvas"), before)
  await tab.next(13)
  assert.match(await tab.text(".rates"), /7 buttons to the favor/)
  assert.ok(await isWrenDrawn(tab))
})

gpuTest("an open strip's panels come back", async tab => {
  await tab.next(9)
  await tab.press("Why so many buttons to the favor?")
  await tab.frames()
  const before = await drawings(tab, ".strip canvas")
  assert.equal(before.length, 4)
  await restartGraphics(tab)
  assert.deepEqual(await drawings(tab, ".strip canvas"), before)
})
