// The stored games, and the rules that every change to them has to follow.
import server/saved_state
import server/store
import ./evidence { Evidence }
import ./games { Game, EntryId }
import ./rejection { Rejection }

const max_entries = 1_000_000

// Counts the changes to the games. The games of any past revision can be listed again, so a
// revision also names the fit that's made from them.
pub type Revision = Size

// A voided game keeps its row, so that a late retry of its GAME can't bring it back.
data Entry { game: Game, recorded_at: Revision, voided_at: Revision? = none }

fn Entry.counts_at(self, revision: Revision) -> Bool {
  @recorded_at <= revision and not (@voided_at is some(voided) and voided <= revision)
}

pub type State {
  pub readonly revision: Revision = 0,
  pub readonly fitted: Revision = 0,  // the revision that answers come from
  entries: store.Table<EntryId, Entry> = store.Table(max_rows: max_entries),
}

pub State is store.Tables { entries as "games" }

pub const database = saved_state.Database<State>.new()

pub State is saved_state.Stored {
  fn rules(before: State, after: State, edit tx: saved_state.Tx) {
    games_are_fixed = after.entries.all_changes(before.entries, (_, was, now) => {
      was is none or was?.game == now?.game
    })

    kept_games = tx.keeps_rule("a game is never changed or removed", games_are_fixed)
    proved require kept_games

    past_is_fixed = after.revision >= before.revision
      and after.entries.all_changes(
        before.entries,
        (_, was, now) => is_stamped(was?.recorded_at, now?.recorded_at, before, after)
          and is_stamped(was?.voided_at, now?.voided_at, before, after),
      )
    kept_past = tx.keeps_rule("a past revision's games never change", past_is_fixed)
    proved require kept_past

    // Some games were saved before there was a first day, so this isn't a rule of Game's.
    dates_are_possible = after.entries.all_changes(before.entries, (_, was, now) => {
      if was is none and now is some(added) { added.game.day.year >= 1950 } else { true }
    })

    kept_dates = tx.keeps_rule("no game from before 1950 is added", dates_are_possible)
    proved require kept_dates

    if not tx.skips_proof {
      proved require if before.is_valid() { after.is_valid() }

      // So a fit can always be made again from its revision.
      proved require every id: EntryId {
        every revision: Revision {
          revision > before.revision or after.counted(id, revision) == before.counted(id, revision)
        }
      }
    }

    fit_moves_on = before.fitted <= after.fitted <= after.revision
    tx.guard_rule("the fit is never older than the last, or ahead of the games", fit_moves_on)
  }
}

// A stamp is set only once, and to a revision that's new in that change.
fn is_stamped(was: Revision?, now: Revision?, before: State, after: State) -> Bool {
  was == now or (was is none and now is some(stamp) and before.revision < stamp <= after.revision)
}

// No game was recorded or voided at a revision that's still to come.
spec fn State.is_valid(self) -> Bool {
  every id: EntryId {
    if @entries.row(id) is some(entry) {
      entry.recorded_at <= @revision and (entry.voided_at else 0) <= @revision
    }
  }
}

pub proof fn new_state_is_valid() { claim State {}.is_valid() }

// The game that counts under this id at that revision. This shares nothing with the code, and the
// claims on `record` and `void` say what it is.
pub spec fn State.counted(self, id: EntryId, revision: Revision) -> Game? {
  entry = @entries.row(id) else return none
  if revision < entry.recorded_at { return none }
  if entry.voided_at is some(voided) and revision >= voided { return none }
  entry.game
}

spec fn State.counts_others_as(self, before: State, id: EntryId) -> Bool {
  every other: EntryId {
    every revision: Revision {
      other == id or @counted(other, revision) == before.counted(other, revision)
    }
  }
}

pub type Receipt = recorded | duplicate

pub fn State.record(edit self, id: EntryId, game: Game) -> Receipt fails Rejection {
  // **A receipt means that this very game is saved, and counts from now on.**
  claim if succeeds and (old self).is_valid() {
    every revision: Revision { revision < @revision or @counted(id, revision) == game }
  }

  // **A game that's refused changes nothing.**
  claim if fails { identical(self, old self) }

  // **Sending a game again adds nothing.**
  claim if (old @entries).get(id) is some(known) {
    identical(self, old self)
      and if known.game != game {
        fails :conflict
      } else if known.voided_at is not none {
        fails :voided
      } else {
        succeeds and result is :duplicate
      }
  }

  // A new game from before 1950 is refused as that, even if there's no room.
  claim if not (old @entries).has(id) and game.day.year < 1950 { fails :early_date }

  // Any other is always taken if there's room, and counts from the next revision.
  claim if not (old @entries).has(id)
      and game.day.year >= 1950
      and (old @entries).size() < 1_000_000 {
    succeeds
      and result is :recorded
      and @revision == old @revision + 1
      and every revision: Revision {
        @counted(id, revision) == if revision >= @revision { some(game) } else { none }
      }
  }

  claim if not (old @entries).has(id)
      and game.day.year >= 1950
      and (old @entries).size() >= 1_000_000 {
    fails :full and identical(self, old self)
  }

  claim @counts_others_as(old self, id)

  if @entries.get(id) is some(known) {
    if known.game != game { fail Rejection.conflict }
    if known.voided_at is not none { fail Rejection.voided }
    return :duplicate
  }

  if game.is_too_early() { fail Rejection.early_date }
  if @entries.size() >= max_entries { fail Rejection.full }
  @revision += 1
  @entries.insert(id, Entry { game, recorded_at: @revision })
  :recorded
}

// Stops a game from counting. Doing that again changes nothing.
pub fn State.void(edit self, id: EntryId) {
  claim succeeds == (old @entries).has(id)
  claim if succeeds {
    @entries.get(id) is some(entry) and entry.voided_at is not none
  }

  // **A voided game stops counting from the next revision,** and every other counts as before.
  claim if succeeds and (old self).is_valid() {
    every revision: Revision {
      @counted(id, revision)
        == if revision >= @revision { none } else { (old self).counted(id, revision) }
    }
  }

  claim @counts_others_as(old self, id)
  claim if (old @entries).get(id) is some(entry) and entry.voided_at is none {
    @revision == old @revision + 1
  } else {
    identical(self, old self)
  }

  entry = @entries.get(id) else fail Rejection.unknown_game
  if entry.voided_at is not none { return }
  @revision += 1
  @entries.put(id, Entry { ..entry, voided_at: @revision })
}

pub fn State.check_counted(self, id: EntryId, revision: Revision) {
  claim succeeds == (@counted(id, revision) is not none)

  entry = @entries.get(id) else fail Rejection.unknown_game
  if not entry.counts_at(revision) { fail Rejection.not_in_fit }
}

// Each stored id that counts at that revision, once and in order, but for one that's left out.
pub spec fn State.ids_at(self, revision: Revision, left_out: EntryId?) -> List<EntryId> {
  claim result.strictly_sorted((a, b) => a < b)
  claim every id: EntryId {
    result.has(id) == (@counted(id, revision) is not none and left_out != id)
  }

  @entries.entries()
    .map(row => row.0)
    .filter(id => @counted(id, revision) is not none and left_out != id)
}

pub fn State.evidence_at(self, revision: Revision, left_out: EntryId? = none) -> Evidence {
  // **A fit is given each game that counts, once,** and no other.
  claim result.games.map(game => some(game))
    == @ids_at(revision, left_out).map(id => @counted(id, revision))

  var found = List<Game>()
  spec var done = List<EntryId>()
  for row in @entries.all() {
    invariant found.map(game => some(game)) == done.map(id => @counted(id, revision))
    invariant done.strictly_sorted((a, b) => a < b)
    invariant every id in done {
      every later, _ in _rest.rows_left() { id < later }
    }

    invariant every id: EntryId {
      _rest.rows_left().get(id) is none or _rest.rows_left().get(id) == @entries.row(id)
    }

    invariant every id: EntryId {
      done.has(id)
        == (not _rest.rows_left().has(id) and @counted(id, revision) is not none and left_out != id)
    }

    entry = row.value()
    if entry.counts_at(revision) and left_out != row.key() {
      found.push(entry.game)
      spec done = done + [row.key()]
    }
  }

  proof same_members_sorted(done, @ids_at(revision, left_out), (a, b) => a < b)

  Evidence { games: found }
}

// **Only the games that count matter.** So `other` may have had its games in another order, or have
// moved on since that revision. It may have voided the game that's left out, or never had it.
pub proof fn same_games_are_read(
  state: State,
  revision: Revision,
  left_out: EntryId?,
  other: State,
  other_revision: Revision,
) {
  require every id: EntryId {
    other.counted(id, other_revision)
      == if left_out == id { none } else { state.counted(id, revision) }
  }

  claim state.evidence_at(revision, left_out) == other.evidence_at(other_revision)

  same_members_sorted(
    state.ids_at(revision, left_out),
    other.ids_at(other_revision, none),
    (a, b) => a < b,
  )
}

pub fn State.mark_fitted(edit self, revision: Revision) { @fitted = revision }
