#!/usr/bin/env node
// A deal waits out of sight, on a page that has been pinched and left that way.
import assert from "node:assert/strict"
import { test } from "node:test"
import { until, withChromium } from "./support/chromium.mjs"

const showMe = ".toast [aria-keyshortcuts]"

const notice = tab => tab.text(`.toast:has([aria-keyshortcuts]) span`)

async function isShowing(tab, box) {
  const { left, top, right, bottom } = await tab.screen()
  return left <= box.left && box.right <= right && top <= box.top && box.bottom <= bottom
}

async function isNoticeShowing(tab) {
  for (const part of [".toast:has([aria-keyshortcuts])", showMe]) {
    if (!await isShowing(tab, await tab.box(part))) return false
  }

  return true
}

// Whether somebody whose feet are at this point of the plan is showing, from hat to boots.
async function isPersonShowing(tab, x, y) {
  const [from, to] = [await tab.spot(x - 32, y - 112), await tab.spot(x + 32, y)]
  return isShowing(tab, { left: from.x, top: from.y, right: to.x, bottom: to.y })
}

async function tapShowMe(tab) {
  const { x, y, width, height } = await tab.box(showMe)
  await tab.tap({ x: x + width / 2, y: y + height / 2 })
}

test("at 2x, the notice can be seen, and Show me brings Wren and Mungo into view", () => withChromium([], async tab => {
  await tab.visit(390, 750)
  await tab.tell("Emulation.setPageScaleFactor", { pageScaleFactor: 2 })
  await tab.press("2x")
  assert.equal(await until("the notice", () => notice(tab)), "Wren and Mungo are waiting for you to look.")
  assert.equal(await tab.text(".caption"), "Wren goes to haggle with Mungo.")
  assert.ok(await isNoticeShowing(tab))
  await tapShowMe(tab)
  await until("the swap", async () => (await tab.text(".caption")).startsWith("Wren gives Mungo 6 buttons for 3 eggs."))
  assert.ok(await isPersonShowing(tab, 905, 322) && await isPersonShowing(tab, 797, 328))
}))
