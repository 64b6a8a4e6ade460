// Puts games in a form that keeps no trace of the order they came in. A fit starts from this, so
// even its rounding errors are the same for every order.
import time
import ./games { Game }
import ./names { Name }

// All that the model knows of a game before it's played.
pub data Fixture { black: Name, day: time.Date, white: Name, head_start: Int }
pub Fixture is Ordered

// What a game was worth to Black, in halves of a win.
type Halves = Int where 0 <= it <= 2

// The games that were played as one fixture. Adding them up here, in whole numbers, keeps a long
// run of like games from piling up rounding errors in the fit.
pub data Tally { fixture: Fixture, games: Int, black_halves: Int }

fn fixture_of(game: Game) -> Fixture {
  Fixture {
    black: game.black,
    day: game.day,
    white: game.white,
    head_start: game.handicap.head_start(),
  }
}

fn halves_of(game: Game) -> Halves {
  match game.winner {
    :black => 2
    :draw => 1
    :white => 0
  }
}

fn result_of(game: Game) -> (Fixture, Halves) { (fixture_of(game), halves_of(game)) }

pub fn tally(games: [Game]) -> List<Tally> {
  // **Each game counts once,** with its own students, day, head start and result.
  claim every fixture: Fixture {
    games_in(result, fixture) == games.count(game => fixture_of(game) == fixture)
  }

  claim every fixture: Fixture {
    halves_in(result, fixture)
      == games.sum(game => if fixture_of(game) == fixture { halves_of(game) } else { 0 })
  }

  claim result.sum(each => each.games) == games.size
  claim have_same_fixtures(result, games)

  add_up(games.map(result_of).sorted())
}

// **The order of entry doesn't matter.**
pub proof fn order_is_ignored(games: [Game], shuffled: [Game]) {
  require is_permutation(games, shuffled)

  claim tally(games) == tally(shuffled)

  sorts_agree(games.map(result_of), shuffled.map(result_of))
}

proof fn sorts_agree(a: [(Fixture, Halves)], b: [(Fixture, Halves)]) {
  require is_permutation(a, b), a.size <= 1 << 48

  claim identical(a.sorted(), b.sorted())

  prove is_permutation(a.sorted(), b.sorted())

  permutation_sorted(a.sorted(), b.sorted(), (x, y) => x < y)
}

// Each game has a tally, and each tally has a game.
pub spec fn have_same_fixtures(tallies: [Tally], games: [Game]) -> Bool {
  (every game in games {
    any each in tallies { each.fixture == fixture_of(game) }
  })
    and every each in tallies {
      any game in games { each.fixture == fixture_of(game) }
    }
}

spec fn games_in(tallies: [Tally], fixture: Fixture) -> Int {
  tallies.sum(each => if each.fixture == fixture { each.games } else { 0 })
}

spec fn halves_in(tallies: [Tally], fixture: Fixture) -> Int {
  tallies.sum(each => if each.fixture == fixture { each.black_halves } else { 0 })
}

fn add_up(results: [(Fixture, Halves)]) -> List<Tally> {
  claim every fixture: Fixture {
    halves_in(result, fixture) == results.sum(each => if each.0 == fixture { each.1 } else { 0 })
  }

  claim every fixture: Fixture {
    games_in(result, fixture) == results.count(each => each.0 == fixture)
  }

  claim result.sum(each => each.games) == results.size
  claim every (fixture, _) in results {
    any each in result { each.fixture == fixture }
  }

  claim every each in result {
    any (fixture, _) in results { each.fixture == fixture }
  }

  var tallies = List<Tally>()
  for (fixture, halves) in results {
    if tallies.is_empty() or tallies[tallies.size - 1].fixture != fixture {
      tallies.push(Tally { fixture, games: 0, black_halves: 0 })
    }

    edit last = tallies[tallies.size - 1]
    last.games += 1
    last.black_halves += halves
  }

  tallies
}
