// The stored games, and the rules that every change to them has to follow.
import server/saved_state
import server/store
import ./games { Game, GameId }
import ./rejection { Rejection }

const max_games = 1_000_000

pub type State { games: store.Table<GameId, Game> = store.Table(max_rows: max_games) }

pub State is store.Tables

pub const database = saved_state.Database<State>.new()

pub State is saved_state.Stored {
  fn rules(before: State, after: State, edit tx: saved_state.Tx) {
    games_are_fixed = after.games.all_old_rows(before.games, _ => false)
    tx.guard_rule("a game is never changed or removed", games_are_fixed)
  }
}

pub type Receipt = recorded | duplicate

pub fn State.record(edit self, id: GameId, game: Game) -> Receipt fails Rejection {
  if @games.get(id) is some(known) {
    if known != game { fail Rejection.conflict }
    return :duplicate
  }

  if @games.size() >= max_games { fail Rejection.full }
  @games.insert(id, game)
  :recorded
}
