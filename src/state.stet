// The stored games, and the rules that every change to them has to follow.
import server/saved_state
import server/store
import ./games { Game, GameId }
import ./rejection { Rejection }

const max_games = 1_000_000

// Counts the changes to the games. The games of any past revision can be listed again, so a
// revision also names the fit that's made from them.
pub type Revision = Size

data Entry { game: Game, recorded_at: Revision }

fn Entry.counts_at(self, revision: Revision) -> Bool { @recorded_at <= revision }

pub type State {
  pub readonly revision: Revision = 0,
  pub readonly fitted: Revision = 0,  // the revision that answers come from
  games: store.Table<GameId, Entry> = store.Table(max_rows: max_games),
}

pub State is store.Tables

pub const database = saved_state.Database<State>.new()

pub State is saved_state.Stored {
  fn rules(before: State, after: State, edit tx: saved_state.Tx) {
    games_are_fixed = after.games.all_old_rows(before.games, _ => false)
    tx.guard_rule("a game is never changed or removed", games_are_fixed)

    past_is_fixed = after.revision >= before.revision
      and after.games.all_new_values(
        before.games,
        entry => entry.recorded_at,
        revision => before.revision < revision <= after.revision,
      )
    tx.guard_rule("a past revision's games never change", past_is_fixed)

    fit_moves_on = before.fitted <= after.fitted <= after.revision
    tx.guard_rule("the fit is never older than the last, or ahead of the games", fit_moves_on)
  }
}

pub type Receipt = recorded | duplicate

pub fn State.record(edit self, id: GameId, game: Game) -> Receipt fails Rejection {
  // **Sending a game again adds nothing.**
  claim if (old @games).get(id) is some(known) {
    identical(self, old self)
      and if known.game == game { succeeds and result is :duplicate } else { fails }
  }

  // A new game is always taken if there's room, and counts from the next revision.
  claim if not (old @games).has(id) and (old @games).size() < max_games {
    succeeds
      and result is :recorded
      and @revision == old @revision + 1
      and @games.get(id) is some(entry)
      and entry.game == game
      and entry.counts_at(@revision)
  }

  if @games.get(id) is some(known) {
    if known.game != game { fail Rejection.conflict }
    return :duplicate
  }

  if @games.size() >= max_games { fail Rejection.full }
  @revision += 1
  @games.insert(id, Entry { game, recorded_at: @revision })
  :recorded
}

pub fn State.check_counted(self, id: GameId, revision: Revision) {
  entry = @games.get(id) else fail Rejection.unknown_game
  if not entry.counts_at(revision) { fail Rejection.not_in_fit }
}

pub fn State.games_at(self, revision: Revision, left_out: GameId? = none) -> List<Game> {
  var found = List<Game>()
  for row in @games.all() {
    entry = row.value()
    if entry.counts_at(revision) and left_out != row.key() { found.push(entry.game) }
  }

  found
}

pub fn State.mark_fitted(edit self, revision: Revision) { @fitted = revision }
