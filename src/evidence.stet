// What the ratings are worked out from.
import time
import ./assessments { Assessed, Assessment }
import ./chains { are_joined }
import ./games { Game }
import ./names { Name }

// What a teacher enters under one id.
pub type Submission = game(Game) | assessment(Assessment)

pub fn Submission.day(self) -> time.Date {
  // The store's rule on dates reads this too, so it wouldn't notice a slip here.
  claim if self is :game(game) { result == game.day }
  claim if self is :assessment(assessment) { result == assessment.day }

  match self {
    :game(game) => game.day
    :assessment(assessment) => assessment.day
  }
}

// The academy has no records from before this, so an earlier date is a slip.
const first_day = time.Date { year: 1950, month: 1, day: 1 }

pub fn Submission.is_too_early(self) -> Bool { @day() < first_day }

// A day begins in the earliest time zone 14 hours before it does in UTC.
pub fn Submission.is_in_future(self, now: Moment) -> Bool { @day().start_of_day() > now + 14h }

// All that one fit is given.
pub data Evidence { games: List<Game> = [], assessments: List<Assessed> = [] }

// Whether the student played or was assessed on that day.
pub spec fn Evidence.has_day(self, name: Str, day: time.Date) -> Bool {
  (any game in @games { game.was_played_by(name, day) })
    or any it in @assessments { it.name == name and it.day == day }
}

// Whether it has an assessment of the student, or of someone whom a chain of games joins to them.
pub spec fn Evidence.anchors(self, name: Name) -> Bool {
  any it in @assessments { are_joined(@games, name, it.name) }
}

// Whether any game or assessment is from after the day with that number.
pub spec fn Evidence.goes_past(self, day_number: Int) -> Bool {
  (any game in @games { game.day.day_number() > day_number })
    or any it in @assessments { it.day.day_number() > day_number }
}

pub spec fn Evidence.is_reordering_of(self, other: Evidence) -> Bool {
  is_permutation(@games, other.games) and is_permutation(@assessments, other.assessments)
}
