test "the oldest eggs are handed over first" {
  var eggs = Eggs()
  eggs.lay(:hattie, 2, 0)
  eggs.lay(:hattie, 3, 1)
  eggs.hand_over(:hattie, :bram, 3)
  expect eggs.count(:bram) == 3 and eggs.count_laid_by(:bram, 0) == 2
  expect eggs.count(:hattie) == 2 and eggs.count_laid_by(:hattie, 0) == 0
}

test "each end is tallied under its own name" {
  var eggs = Eggs()
  eggs.lay(:gran, 15, 0)
  eggs.lose(:gran, 1, :eaten)
  eggs.lose(:gran, 2, :spoiled)
  eggs.lose(:gran, 3, :hatched)
  eggs.lose(:gran, 4, :broken)
  expect (eggs.eaten, eggs.spoiled, eggs.hatched, eggs.broken) == (1, 2, 3, 4)
  expect eggs.laid == 15 and eggs.count(:gran) == 5
}
