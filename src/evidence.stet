// What the ratings are worked out from.
import time
import ./assessments { Assessed }
import ./games { Game }

// All that one fit is given.
pub data Evidence { games: List<Game> = [], assessments: List<Assessed> = [] }

// Whether the student played or was assessed on that day.
pub spec fn Evidence.has_day(self, name: Str, day: time.Date) -> Bool {
  (any game in @games { game.was_played_by(name, day) })
    or any it in @assessments { it.name == name and it.day == day }
}

pub spec fn Evidence.is_reordering_of(self, other: Evidence) -> Bool {
  is_permutation(@games, other.games) and is_permutation(@assessments, other.assessments)
}
