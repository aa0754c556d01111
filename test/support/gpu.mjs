// Steps for the tests that restart the browser's graphics.
import { test } from "node:test"
import { until, withChromium } from "./chromium.mjs"

const onTheGpu = [
  "--use-angle=swiftshader",
  "--enable-unsafe-swiftshader",
  "--ignore-gpu-blocklist",
  "--enable-gpu-rasterization",
]

// Chromium gives up on a GPU that keeps crashing, so each test has a browser of its own.
export function gpuTest(title, steps) {
  test(title, () => withChromium(onTheGpu, async tab => {
    await tab.visit(390, 750)
    await steps(tab)
  }))
}

export async function restartGraphics(tab) {
  await tab.run(() => {
    window.isBack = false
    document.querySelector("#village").addEventListener("contextrestored", () => window.isBack = true)
  })
  await tab.tellBrowser("Browser.crashGpuProcess")
  await until("the graphics return", () => tab.run(() => window.isBack
    && [...document.querySelectorAll("canvas")].every(canvas => !canvas.getContext("2d").isContextLost())))
  await tab.frames()
}

// A digest of the pixels of each canvas that matches.
export function drawings(tab, selector) {
  return tab.run(selector => Promise.all([...document.querySelectorAll(selector)].map(async canvas => {
    const digest = await crypto.subtle.digest("SHA-256", new TextEncoder().encode(canvas.toDataURL()))
    return new Uint32Array(digest)[0]
  })), selector)
}
