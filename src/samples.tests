// Games and assessments for the other tests to share.
import time
import ./assessments { Assessed }
import ./evidence { Evidence }
import ./games { Game, Name, Winner }
import ./handicap { Handicap }
import ./ranks { Rank }

pub const even: Handicap = Handicap { stones: 0, komi: 13 }

pub fn day(number: Int) -> time.Date {
  time.Date { year: 2020, month: 1, day: 1 }.plus_days(number) else panic("there's no such day")
}

// Black wins this game.
pub fn win(number: Int, black: Name, white: Name, handicap: Handicap = even) -> Game {
  Game { day: day(number), black, white, handicap, winner: :black }
}

pub fn assessed(number: Int, name: Name, rank: Str) -> Assessed {
  Assessed { name, day: day(number), id: "a", rank: ranks.parse(rank) else panic("no such rank") }
}

// A generated game. There are few students and days, so that games overlap.
type Student = Int where 0 <= it < 7
type Day = Int where 0 <= it < 6
pub data Sketch { day: Day, black: Student, white: Student, handicap: Handicap, winner: Winner }

// The days are 0, 1, 8, 27 and so on, so that some are close and some aren't.
pub fn games_of(sketches: [Sketch]) -> List<Game> {
  sketches.filter(it => it.black != it.white).map(it => Game {
    day: day(it.day.pow(3)),
    black: "s{it.black}",
    white: "s{it.white}",
    handicap: it.handicap,
    winner: it.winner,
  })
}

// A generated assessment.
pub data Opinion { day: Day, student: Student, rank: Rank }

pub fn evidence_of(sketches: [Sketch], opinions: [Opinion]) -> Evidence {
  assessments = List.filled_by(opinions.size, i => Assessed {
    name: "s{opinions[i].student}",
    day: day(opinions[i].day.pow(3)),
    id: "a{i}",
    rank: opinions[i].rank,
  })

  Evidence { games: games_of(sketches), assessments }
}
