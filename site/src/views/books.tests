import test_tabs { css }
import ../visits { visit, watch_until }

with test_tabs

test "the books show the three opening swaps" {
  set_time_limit(120s)
  tab = visit()
  watch_until(tab, "Alder gives Gran 6 buttons for a favor.")
  tab.click("The books")
  expect tab.texts(css(".sums dd")) == [
    "102 in pockets + 42 on coats = 144",
    "28 in baskets + 0 eaten + 0 spoiled + 0 hatched + 0 broken = 28 laid",
    "2 owing = 2 owed",
    "0 by houses + 0 eaten + 0 sown = 0 brought in",
  ]
  cells = tab.texts(css("tbody :is(td, th)"))
  expect cells.chunks(7).list().map(row => row.join(" ")) == [
    "Hattie 12 6 5 0 1 0",
    "Bram 12 6 5 1 0 0",
    "Odile 12 6 4 0 0 0",
    "Mungo 18 6 3 0 0 0",
    "Wren 6 6 5 0 0 0",
    "Gran 18 6 4 1 0 0",
    "Alder 6 6 2 0 1 0",
    "Pip 18 0 0 0 0 0",
  ]
}

test "eggs that were eaten or hatched are still in the books" {
  set_time_limit(120s)
  tab = visit()
  watch_until(tab, "The village eats 6 eggs for supper")
  watch_until(tab, "Hatching Day. The hens lay 14 eggs.")
  watch_until(tab, "when it hatches")
  tab.click("The books")
  expect tab.texts(css(".sums dd"))[1]
    == "35 in baskets + 6 eaten + 0 spoiled + 1 hatched + 0 broken = 42 laid"
}
