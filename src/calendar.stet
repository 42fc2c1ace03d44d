import ./land { Place }

// A crossing is six stretches, which leaves days to scout and to wait out storms.
pub const days_in_season = 14

pub type Day = Int where 1 <= it <= days_in_season

pub table Season | goal: Place {
  spring         | :tundra
  autumn         | :delta
}

pub table Weather | risk_factor: Int {
  clear           | 1
  stormy          | 3
}

pub data Date { year: Int = 1, season: Season = :spring, day: Day = 1 }

pub fn Date.next(self) -> Date {
  if @day < days_in_season { return Date { ..self, day: @day + 1 } }
  match @season {
    :spring => Date { year: @year, season: :autumn }
    :autumn => Date { year: @year + 1, season: :spring }
  }
}

expect Date { day: 14 }.next() == Date { year: 1, season: :autumn, day: 1 }
expect Date { season: :autumn, day: 14 }.next() == Date { year: 2, season: :spring, day: 1 }

// Including today.
pub fn Date.days_left(self) -> Int { days_in_season - @day + 1 }

expect Date { day: 14 }.days_left() == 1

// How many times the season has turned since that date.
pub fn Date.seasons_since(self, earlier: Date) -> Int {
  2 * (@year - earlier.year) + Int(@season) - Int(earlier.season)
}

expect Date { day: 14 }.seasons_since(Date {}) == 0
expect Date { year: 2 }.seasons_since(Date { season: :autumn }) == 1
expect Date { year: 2 }.seasons_since(Date { day: 14 }) == 2
