// A slow, plain fit for the tests to compare with. It's written from README.md, works in rating
// points on a full matrix, and calls none of the server's code.
import time
import ./assessments { Assessed }
import ./evidence { Evidence }
import ./games { Game }

pub data Rated { name: Text, day: time.Date, rating: F64, uncertainty: F64 }

// Returns a row for each student and day, in that order.
pub fn fit(played: [Game], assessments: [Assessed] = []) -> List<Rated> {
  var rows = List<Rated>()
  for game in played {
    for name in [game.black, game.white] {
      rows.push_unique(Rated { name, day: game.day, rating: 1500.0, uncertainty: 0.0 })
    }
  }

  for it in assessments {
    rows.push_unique(Rated { name: it.name, day: it.day, rating: 1500.0, uncertainty: 0.0 })
  }

  rows.sort_by(row => (row.name[..], row.day))
  loop {
    system = system_for(played, assessments, rows, is_average_known: false)
    step = solve(system.matrix, system.slope)
    longest = step.map(it => it.abs()).max() else 0.0
    if longest < 1e-5 {
      known = system_for(played, assessments, rows, is_average_known: true)
      return with_uncertainties(rows, known.matrix)
    }

    for i, edit row in rows { row.rating += step[i] * min(1.0, 80.0 / longest) }
  }
}

data System { slope: List<F64>, matrix: List<List<F64>> }

// Adds a term that pushes i up and j down.
fn System.add(edit self, i: Int, j: Int, push: F64, weight: F64) {
  @slope[i] += push
  @slope[j] -= push
  @matrix[i][i] += weight
  @matrix[j][j] += weight
  @matrix[i][j] -= weight
  @matrix[j][i] -= weight
}

// Adds the pull on row i toward the average of those rows.
fn System.pull(edit self, rows: [Rated], i: Int, firsts: [Int], is_average_known: Bool) {
  lead = rows[i].rating - firsts.sum(k => rows[k].rating) / F64(firsts.size)

  // How much the lead changes with each of those rows.
  share = if is_average_known { 0.0 } else { 1.0 / F64(firsts.size) }
  rates = firsts.map(k => (k, if k == i { 1.0 - share } else { -share }))
  for (j, rate) in rates {
    @slope[j] -= rate * lead / (500.0 * 500.0)
    for (k, other) in rates { @matrix[j][k] += rate * other / (500.0 * 500.0) }
  }
}

fn system_for(
  played: [Game],
  assessments: [Assessed],
  rows: [Rated],
  is_average_known: Bool,
) -> System {
  zeros = List.filled(rows.size, 0.0)
  var system = System { slope: zeros, matrix: List.filled(rows.size, zeros) }
  for i, row in rows {
    if i > 0 and rows[i - 1].name == row.name {
      variance = 15.0 * 15.0 * F64(row.day.day_number() - rows[i - 1].day.day_number())
      system.add(i, i - 1, (rows[i - 1].rating - row.rating) / variance, 1.0 / variance)
    } else if not assessments.any(it => it.name == row.name) {
      names = circle(played, row.name)
      if assessments.any(it => names.has(it.name)) {
        firsts = names.map(name => Int(rows.find_where(it => it.name == name) else panic("no row")))
        system.pull(rows, i, firsts, is_average_known)
      } else {
        system.slope[i] += (1500.0 - row.rating) / (500.0 * 500.0)
        system.matrix[i][i] += 1.0 / (500.0 * 500.0)
      }
    }

    for it in assessments {
      if it.name != row.name or it.day != row.day { continue }
      system.slope[i] += (2100.0 + 100.0 * F64(it.rank) - row.rating) / (100.0 * 100.0)
      system.matrix[i][i] += 1.0 / (100.0 * 100.0)
    }
  }

  scale = F64(10).ln() / 400.0
  for game in played {
    black = rows.find_where(it => it.name == game.black and it.day == game.day) else panic("no row")
    white = rows.find_where(it => it.name == game.white and it.day == game.day) else panic("no row")
    stones = F64(max(game.handicap.stones - 1, 0)) + (6.5 - F64(game.handicap.komi) / 2.0) / 13.0
    lead = rows[black].rating + 100.0 * stones - rows[white].rating
    chance = 1.0 / (1.0 + F64(10).pow(-lead / 400.0))
    score = match game.winner {
      :black => 1.0
      :draw => 0.5
      :white => 0.0
    }

    system.add(black, white, scale * (score - chance), scale * scale * chance * (1.0 - chance))
  }

  system
}

fn with_uncertainties(rows: [Rated], matrix: [List<F64>]) -> List<Rated> {
  List.filled_by(rows.size, i => {
    own = List.filled_by(rows.size, k => k).filter(k => rows[k].name == rows[i].name)
    block = own.map(a => own.map(b => matrix[a][b]))
    column = solve(block, own.map(k => if k == i { 1.0 } else { 0.0 }))
    Rated { ..rows[i], uncertainty: column[i - own[0]].sqrt() }
  })
}

// Gauss-Jordan elimination.
fn solve(take matrix: List<List<F64>>, take right: List<F64>) -> List<F64> {
  for pivot in 0..right.size {
    for row in 0..right.size {
      if row == pivot { continue }
      factor = matrix[row][pivot] / matrix[pivot][pivot]
      for column in pivot..right.size { matrix[row][column] -= factor * matrix[pivot][column] }
      right[row] -= factor * right[pivot]
    }
  }

  List.filled_by(right.size, i => right[i] / matrix[i][i])
}

// The names of those whom a chain of games joins to this student, in order.
pub fn circle(played: [Game], name: Str) -> List<Text> {
  var names: List<Text> = [name]
  for _ in played {
    for game in played {
      if names.has(game.black) { names.push_unique(game.white) }
      if names.has(game.white) { names.push_unique(game.black) }
    }
  }

  names.sorted()
}

// The 39 ranks, from the strongest, and what each is worth.
fn all_ranks() -> List<(Text, Int)> {
  List.filled_by(9, i => ("{9 - i}d", 2900 - 100 * i))
    + List.filled_by(30, i => ("{i + 1}k", 2000 - 100 * i))
}

pub fn rank_text(rating: Int) -> Text { all_ranks().sorted_by(it => (it.1 - rating).abs())[0].0 }

pub fn is_anchored(evidence: Evidence, name: Str) -> Bool {
  names = circle(evidence.games, name)
  evidence.assessments.any(it => names.has(it.name))
}

pub fn rank_field(evidence: Evidence, student: Standing) -> Text {
  if is_anchored(evidence, student.name) { " rank={rank_text(student.rating)}" } else { "" }
}

// What ends a line that gives these two a handicap.
pub fn stale_field(evidence: Evidence, first: Standing, second: Standing) -> Text {
  days = evidence.games.map(it => it.day) + evidence.assessments.map(it => it.day)
  names = [first, second]
    .filter(it => days.any(day => day.day_number() - it.day.day_number() > 365))
    .map(it => it.name)
  if names.is_empty() { "" } else { " stale={names.sorted().join(",")}" }
}

pub fn counts(evidence: Evidence) -> Text {
  names = Set.of(
    evidence.games.map(it => it.black)
      + evidence.games.map(it => it.white)
      + evidence.assessments.map(it => it.name)
  )
  fields = "games={evidence.games.size} students={names.size}"
  if evidence.assessments.is_empty() { return fields }
  "{fields} assessments={evidence.assessments.size}"
}

pub data Standing { name: Text, rating: Int, uncertainty: Int, day: time.Date }

pub fn place(played: [Game], standings: [Standing], student: Standing) -> Int {
  names = circle(played, student.name)
  1 + standings.count(other => names.has(other.name) and other.rating > student.rating)
}

// The GROUP and RANK lines for these students.
pub fn ranking(evidence: Evidence, standings: [Standing], more: fn(Str) -> Text) -> List<Text> {
  played = evidence.games
  var circles = List<List<Text>>(), lines = List<Text>()
  for student in standings { circles.push_unique(circle(played, student.name)) }

  circles.sort_by(names => (-names.size, names[0][..]))
  for i, names in circles {
    others = standings.size - names.size
    lines.push("GROUP number={i + 1} students={names.size} incomparable={others}")
    members = standings.filter(it => names.has(it.name))
    for it in members.sorted_by(it => (-it.rating, it.name[..])) {
      lines.push(
        "RANK place={place(played, standings, it)} name={it.name} rating={it.rating}"
          + " uncertainty={it.uncertainty} date={it.day}{rank_field(evidence, it)}{more(it.name)}"
      )
    }
  }

  lines
}
