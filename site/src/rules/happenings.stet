// The things that can happen to somebody, and what each one leaves them wanting.
import ./calendar { Day }
import ./money { Good }
import ./people { Villager }

// Each incident makes somebody want more of a good, or want to be rid of some.
pub table Incident | good: Good | wants_more: Bool {
  spoiled          | :egg       | true
  hatched          | :egg       | true
  fox              | :egg       | true
  tripped          | :egg       | true
  cake             | :egg       | true
  sniffles         | :egg       | true
  bare_cupboard    | :egg       | true
  turning          | :egg       | false
  glut             | :egg       | false
  heat             | :egg       | false
  lent_hen         | :egg       | false
  frost            | :button    | true
  magpie           | :button    | true
  thaw             | :button    | false
  wager            | :button    | false
  gift             | :button    | false
  snipped          | :button    | false
  leak             | :favor     | true
  goat             | :favor     | true
  ripe             | :favor     | true
  snowed_in        | :favor     | true
  shivering        | :favor     | true
  tangled          | :favor     | false
  idle             | :favor     | false
}

// `count` is how many eggs, buttons or strings it involved, where it involved any. When eggs go
// off or the frost comes, `elsewhere` is how many more the neighbors lost or sewed on.
pub data Happening {
  day: Day,
  who: Villager,
  incident: Incident,
  count: Int = 0,
  elsewhere: Int = 0,
}
