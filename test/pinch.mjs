#!/usr/bin/env node
// A deal waits out of sight, on a page that has been pinched and left that way.
import assert from "node:assert/strict"
import { test } from "node:test"
import { until, withChromium } from "./support/chromium.mjs"
import { doorsteps } from "./support/plan.mjs"

const showMe = ".toast [aria-keyshortcuts]"

const notice = tab => tab.text(`.toast:has([aria-keyshortcuts]) span`)

async function isShowing(tab, box) {
  const { left, top, right, bottom } = await tab.screen()
  return left <= box.left && box.right <= right && top <= box.top && box.bottom <= bottom
}

async function isNoticeShowing(tab) {
  for (const part of [".toast:has([aria-keyshortcuts])", showMe]) {
    if (!await isShowing(tab, await tab.box(part))) return false
  }

  return true
}

// Whether a host and their visitor are both showing, from hat to boots.
async function isDealShowing(tab, host) {
  const [x, y] = doorsteps[host], visitor = x < 600 ? x + 108 : x - 108
  const from = await tab.spot(Math.min(x, visitor) - 32, y - 112)
  const to = await tab.spot(Math.max(x, visitor) + 32, y + 6)
  return isShowing(tab, { left: from.x, top: from.y, right: to.x, bottom: to.y })
}

async function tapShowMe(tab) {
  const { x, y, width, height } = await tab.box(showMe)
  await tab.tap({ x: x + width / 2, y: y + height / 2 })
}

test("at 2x, the notice can be seen, and Show me brings Wren and Mungo into view", () => withChromium([], async tab => {
  await tab.visit(390, 750)
  await tab.tell("Emulation.setPageScaleFactor", { pageScaleFactor: 2 })
  await tab.press("2x")
  assert.equal(await until("the notice", () => notice(tab)), "Wren and Mungo are waiting for you to look.")
  assert.equal(await tab.text(".caption"), "Wren goes to haggle with Mungo.")
  assert.ok(await isNoticeShowing(tab))
  await tapShowMe(tab)
  await until("the swap", async () => (await tab.text(".caption")).startsWith("Wren gives Mungo 6 buttons for 3 eggs."))
  assert.ok(await isDealShowing(tab, "Mungo"))
}))

// Magnifies the page, and pans until a point of the picture is in the screen's top left corner, or
// its bottom right. Near the picture's edge, that leaves only a sliver of it showing.
async function pinchOn(tab, scale, across, down, corner) {
  await tab.tell("Emulation.setPageScaleFactor", { pageScaleFactor: scale })
  await tab.run((across, down, corner) => {
    // Otherwise the browser scrolls to follow a caption that changes, and may lose the sliver.
    document.body.style.overflowAnchor = "none"
    const pin = document.querySelector(".picture").appendChild(document.createElement("i"))
    Object.assign(pin.style, { position: "absolute", left: `${across}%`, top: `${down}%` })
    pin.scrollIntoView({ block: corner, inline: corner })
    pin.remove()
  }, across, down, corner)
  await tab.frames()
}

// Chromium stops at 5x unless it's told otherwise.
const allowTenfold = tab => tab.run(() => document.querySelector("[name=viewport]").content += ", maximum-scale=10")

for (const [width, height] of [[390, 750], [844, 390]]) {
  test(`at ${width} by ${height}, wherever it's pinched up to 6x, a waiting deal says so, and Show me shows it`, () => withChromium([], async tab => {
    let seed = width, notices = 0
    const pick = choices => choices[(seed = seed * 16807 % 2147483647) % choices.length]
    await tab.visit(width, height)
    await allowTenfold(tab)
    for (let press = 1; press <= 29; press++) {
      await tab.run(top => scrollTo(0, top), pick([0, 0, 400]))
      if (pick([true, false, false])) await tab.press("Zoom in")
      const view = [pick([1, 1.2, 1.5, 2, 3, 5, 6]), pick([2, 30, 70, 98]), pick([2, 50, 98]), pick(["start", "end"])]
      await pinchOn(tab, ...view)
      await tab.press("5x", "Next")
      await until("a notice or the scene's end", async () => await notice(tab) || tab.isAtRest())
      const words = await notice(tab), where = `at press ${press}, pinched on ${view}`
      if (!words) continue
      notices++
      assert.ok(await isNoticeShowing(tab), `the notice isn't showing ${where}`)
      const [, host] = words.match(/^\w+ and (\w+) are waiting for you to look\.$/)
      await tapShowMe(tab)
      assert.ok(await isDealShowing(tab, host), `the deal isn't showing ${where}`)
      await until("the scene's end", () => tab.isAtRest())
    }

    assert.match(await tab.text(".caption"), /^Snap!/)
    assert.ok(notices >= 15)
  }))
}

test("past the limit, the notice says to pinch out, and it follows the screen until you do", () => withChromium([], async tab => {
  await tab.visit(390, 750)
  await allowTenfold(tab)
  await tab.press("Next")
  for (const [scale, across, advice] of [[6.3, 50, ""], [6.5, 70, " Pinch out to see them both."], [10, 2, " Pinch out to see them both."], [3, 98, ""]]) {
    await pinchOn(tab, scale, across, 98, "start")
    assert.equal(await notice(tab), `Bram and Hattie are waiting for you to look.${advice}`)
    assert.ok(await isNoticeShowing(tab))
  }
}))

test("the notice is back if Show me couldn't help, and stays away once it's dismissed", () => withChromium([], async tab => {
  await tab.visit(390, 750)
  await pinchOn(tab, 3, 98, 98, "start")
  await tab.run(() => { Element.prototype.scrollIntoView = () => {} })
  await tab.press("Next")
  await until("the notice", () => notice(tab))
  await tapShowMe(tab)
  assert.ok(await notice(tab) && await isNoticeShowing(tab))
  await tab.press("Dismiss")
  await tab.frames()
  assert.equal(await notice(tab), null)
}))

test("news of meddling doesn't push the notice off the screen, whichever came first", () => withChromium([], async tab => {
  const hens = Array(3).fill("Lend a hen")
  for (const [width, height] of [[667, 280], [540, 280]]) {
    for (const [before, after] of [[hens, []], [[], hens]]) {
      await tab.visit(width, height)
      await tab.press("Zoom in", "Zoom in", ...before, "Next")
      await until("the notice", () => notice(tab))
      await tab.press(...after)
      await tab.frames()
      assert.ok(await isNoticeShowing(tab), `at ${width} by ${height}, with ${after.length} hens after it`)
    }
  }
}))

test("the toasts come to rest while a finger holds a pinched page against its edge", () => withChromium([], async tab => {
  await tab.visit(1440, 900, { isPhone: false })
  const touch = (type, ...touchPoints) => tab.tell("Input.dispatchTouchEvent", { type, touchPoints })
  for (const pageScaleFactor of [1.13, 1.21, 1.37]) {
    await tab.tell("Emulation.setPageScaleFactor", { pageScaleFactor })
    await touch("touchStart", { x: 900, y: 20 })
    for (const x of [800, 600, 400, 200]) await touch("touchMove", { x, y: 20 })
    await tab.frames()
    await tab.run(() => {
      window.moves = 0
      new MutationObserver(() => window.moves++).observe(document.querySelector(".toasts"), { attributes: true })
    })
    await tab.frames()
    assert.equal(await tab.run(() => window.moves), 0)
    await touch("touchEnd")
  }
}))
