import test_tabs
import ./rules/samples { cake, opened_market, purchase }
import ./visits { visit, watch_until }

test "the squeak rises with the rate" {
  var market = opened_market()
  expect slide(market.board) == 1.0
  market.settle(purchase(cake, :egg_in_buttons, 2, 6))
  expect slide(market.board) == 1.5
}

test "the squeaks are off until they're asked for, and play without complaint" with test_tabs {
  tab = visit()
  expect tab.attribute("Squeaks", "aria-pressed") == "false"
  tab.click("Squeaks")
  watch_until(tab, "Bram gives Hattie")
  expect tab.attribute("Squeaks", "aria-pressed") == "true" and tab.browser_messages().is_empty()
}
