// Games and assessments for the other tests to share.
import time
import ./assessments { Assessed }
import ./evidence { Evidence }
import ./games { Game, Winner }
import ./handicap { Handicap }
import ./names { Name }
import ./ranks { Rank }

pub const even: Handicap = Handicap { stones: 0, komi: 13 }

pub fn day(number: Int) -> time.Date {
  time.Date { year: 2020, month: 1, day: 1 }.plus_days(number) else panic("there's no such day")
}

// Black wins this game.
pub fn win(number: Int, black: Name, white: Name, handicap: Handicap = even) -> Game {
  Game { day: day(number), black, white, handicap, winner: :black }
}

pub fn assessed(number: Int, name: Name, rank: Str) -> Assessed {
  Assessed { name, day: day(number), id: "a", rank: ranks.parse(rank) else panic("no such rank") }
}

// A generated game. There are few students and days, so that games overlap.
type StudentNumber = Int where 0 <= it < 7
type Day = Int where 0 <= it < 6

pub data Sketch {
  day: Day,
  black: StudentNumber,
  white: StudentNumber,
  handicap: Handicap,
  winner: Winner,
}

// Some of these days are close and some aren't.
const usual_days = [0, 1, 8, 27, 64, 125]

pub fn games_of(sketches: [Sketch], days: [Int; 6] = usual_days) -> List<Game> {
  sketches.filter(it => it.black != it.white).map(it => Game {
    day: day(days[it.day]),
    black: "s{it.black}",
    white: "s{it.white}",
    handicap: it.handicap,
    winner: it.winner,
  })
}

// A generated assessment.
pub data Opinion { day: Day, student: StudentNumber, rank: Rank }

pub fn evidence_of(
  sketches: [Sketch],
  opinions: [Opinion],
  days: [Int; 6] = usual_days,
) -> Evidence {
  assessments = List.filled_by(opinions.size, i => Assessed {
    name: "s{opinions[i].student}",
    day: day(days[opinions[i].day]),
    id: "a{i}",
    rank: opinions[i].rank,
  })

  Evidence { games: games_of(sketches, days), assessments }
}
