import ../rules/money { Good }

fn of_bram(incident: Incident) -> Text {
  news(Happening { day: 0, who: :bram, incident, count: 3 })
}

// The news that has a number in it has to give the right goods, going the right way.
test of_bram {
  :spoiled   => "Something smells. Bram has to throw out 3 eggs."
  :tripped   => "Bram trips over a favor, and breaks 3 eggs."
  :turning   => "Bram has kept too many eggs too long, and has to throw out 3."
  :glut      => "Bram's basket is overflowing, with 3 eggs in it."
  :heat      => "It's scorching, and Bram has 3 eggs that won't keep."
  :lent_hen  => "You lend Bram a hen, who lays 3 eggs on the spot."
  :frost     => "First frost! Bram sews 3 buttons on his coat, and the village sews 3 in all."
  :magpie    => "A magpie steals 3 buttons from Bram, and drops them down a neighbor's chimney."
  :thaw      => "It thaws! Everyone unpicks their coat, and Bram pockets 3 buttons."
  :wager     => "Bram wins 3 buttons on the snail race."
  :gift      => "Pip dips into her jar for the poorest stockings. Bram finds 3 buttons."
  :snipped   => "Snip! Bram's coat drops 3 buttons into his pocket."
  :shivering => "Snip! Bram's coat loses 3 buttons, and flaps open in the cold."
}

test "all news names who it happened to" {
  for incident in Incident.all { expect of_bram(incident).contains("Bram") }
}

fn good_in(words: Str) -> Good? { Good.all.first_where(good => words.contains(good.name)) }

test "people set out to get just what they say that they need" {
  for incident in Incident.all {
    wish = lines(incident).1
    expect incident.wants_more
      == ["I need", "I deed", "must have", "to buy"].any(words => wish.contains(words))

    // Some wishes leave it to the news to say what's being sold or spent.
    expect good_in(if good_in(wish) is none { of_bram(incident) } else { wish }) == incident.good
  }
}
