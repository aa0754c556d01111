// What the village remembers of one winter's cold days.
import ./people { Villager }

pub data Winter {
  // Those who missed the latest supper.
  hungry: List<Villager> = [],

  // Each name is here once for every supper that they missed.
  missed: List<Villager> = [],
  hens_lent: Int = 0,
}

pub fn Winter.missed_by(self, who: Villager) -> Int { @missed.count(other => other == who) }
