// Reads a figure back, as the top and bottom of a fraction.
fn value_of(written: Str) -> (Int, Int)? {
  var plain: Text = written
  for (glyph, spelled) in [("½", "1/2"), ("⅓", "1/3"), ("⅔", "2/3"), ("¼", "1/4"), ("¾", "3/4")] {
    plain = plain.replace(glyph, "+{spelled}")
  }

  if plain.has('.') { plain = plain.replace(".", "+") + "/10" }
  (head, some(under)) = plain.cut('/') else return (try plain.to_int(), 1)
  bottom = try under.to_int()
  (whole, some(over)) = head.cut('+') else return (try head.to_int(), bottom)
  ((try "0{whole}".to_int()) * bottom + (try over.to_int()), bottom)
}

test "a rate's figure is exactly its price, with no rounding" {
  for wares in 1..=12 {
    for coins in 1..=48 {
      written = figure(Price { wares, coins })
      expect value_of(written) is some((top, bottom)) and top * wares == coins * bottom
    }
  }
}

test "a tiny profit isn't written as none" {
  expect percent_gain(Opening { way: :eggs_first, stake: 400, back: 401, favors: 1 }) == "+0.25%"
}
