// The village's year, which has eight days, and something to mark each of them.

// Days are counted from 0, which is the first year's thaw.
pub type Day = Int where it >= 0

pub type Season = spring | summer | autumn | winter

pub table Feast | title: Str      | season: Season | is_cold: Bool {
  thaw          | "The Thaw"      | :spring        | false
  hatching      | "Hatching Day"  | :spring        | false
  wedding       | "The Wedding"   | :summer        | false
  heat_wave     | "Heat Wave"     | :summer        | false
  harvest       | "Harvest"       | :autumn        | false
  first_frost   | "First Frost"   | :autumn        | true
  deep_snow     | "Deep Snow"     | :winter        | true
  lanterns      | "Lantern Night" | :winter        | true
}

pub const days_in_year = 8

pub fn feast_on(day: Day) -> Feast { Feast.all[day % days_in_year] }

pub fn year_of(day: Day) -> Int { day / days_in_year + 1 }

// Every second winter is a hard one, from its first frost on.
pub fn is_hard_winter(day: Day) -> Bool { feast_on(day).is_cold and year_of(day) % 2 == 0 }

// The first day after `today` on which the feast falls.
pub fn next_day_of(feast: Feast, today: Day) -> Day {
  claim today < result <= today + days_in_year and feast_on(result) == feast

  today + 1 + (Int(feast) - today - 1).floor_mod(days_in_year)
}

expect feast_on(13) == :first_frost and year_of(13) == 2
expect not is_hard_winter(6) and not is_hard_winter(12) and is_hard_winter(13)
expect next_day_of(:harvest, 1) == 4 and next_day_of(:harvest, 4) == 12
