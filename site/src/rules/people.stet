// The eight people of the village.

pub table Villager | title: Str | trade: Str                       | their: Str {
  hattie           | "Hattie"   | "who keeps hens"                 | "her"
  bram             | "Bram"     | "the baker"                      | "his"
  odile            | "Odile"    | "the tailor"                     | "her"
  mungo            | "Mungo"    | "the farmer"                     | "his"
  wren             | "Wren"     | "the fiddler"                    | "her"
  gran             | "Gran"     | "who remembers everything"       | "her"
  alder            | "Alder"    | "the mayor"                      | "his"
  pip              | "Pip"      | "who is eight, and good at sums" | "her"
}

pub const grown_ups: List<Villager> = Villager.all.filter(who => who != :pip)

// What somebody gains when one of anything passes between two people.
pub spec fn Villager.share(self, from: Villager, to: Villager) -> Int {
  if self == to { 1 } else if self == from { -1 } else { 0 }
}
