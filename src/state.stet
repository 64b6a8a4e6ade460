// The stored games and assessments, and the rules that every change to them has to follow.
import server/saved_state
import server/store
import ./assessments { Assessed }
import ./evidence { Evidence, Submission }
import ./games { Game }
import ./names { EntryId }
import ./rejection { Rejection }

const max_entries = 1_000_000

// Counts the changes to the entries. The evidence of any past revision can be listed again, so a
// revision also names the fit that's made from it.
pub type Revision = Size

// A voided entry keeps its row, so that a late retry can't bring it back.
data Entry { submission: Submission, recorded_at: Revision, voided_at: Revision? = none }

Entry is store.Row {
  version = 2
  fn upgrade(take old: EntryV1) -> Entry {
    Entry { submission: :game(old.game), recorded_at: old.recorded_at, voided_at: old.voided_at }
  }
}

// A row from before there were assessments.
data EntryV1 { game: Game, recorded_at: Revision, voided_at: Revision? = none }
EntryV1 is store.Row

fn Entry.counts_at(self, revision: Revision) -> Bool {
  @recorded_at <= revision and not (@voided_at is some(voided) and voided <= revision)
}

pub type State {
  pub readonly revision: Revision = 0,
  pub readonly fitted: Revision = 0,  // the revision that answers come from
  entries: store.Table<EntryId, Entry> = store.Table(max_rows: max_entries),
}

pub State is store.Tables { entries as "games" }

pub const database = saved_state.Database<State>.new()

pub State is saved_state.Stored {
  fn rules(before: State, after: State, edit tx: saved_state.Tx) {
    entries_are_fixed = after.entries.all_changes(before.entries, (_, was, now) => {
      was is none or was?.submission == now?.submission
    })

    kept_entries = tx.keeps_rule("an entry is never changed or removed", entries_are_fixed)
    proved require kept_entries

    past_is_fixed = after.revision >= before.revision
      and after.entries.all_changes(
        before.entries,
        (_, was, now) => is_stamped(was?.recorded_at, now?.recorded_at, before, after)
          and is_stamped(was?.voided_at, now?.voided_at, before, after),
      )
    kept_past = tx.keeps_rule("a past revision's entries never change", past_is_fixed)
    proved require kept_past

    // Some games were saved before there was a first day, so this isn't a rule of Game's.
    dates_are_possible = after.entries.all_changes(before.entries, (_, was, now) => {
      if was is none and now is some(added) { added.submission.day().year >= 1950 } else { true }
    })

    kept_dates = tx.keeps_rule("no entry from before 1950 is added", dates_are_possible)
    proved require kept_dates

    if not tx.skips_proof {
      proved require if before.is_valid() { after.is_valid() }

      // So a fit can always be made again from its revision.
      proved require every id: EntryId {
        every revision: Revision {
          revision > before.revision or after.counted(id, revision) == before.counted(id, revision)
        }
      }
    }

    fit_moves_on = before.fitted <= after.fitted <= after.revision
    tx.guard_rule("the fit is never older than the last, or ahead of the entries", fit_moves_on)
  }
}

// A stamp is set only once, and to a revision that's new in that change.
fn is_stamped(was: Revision?, now: Revision?, before: State, after: State) -> Bool {
  was == now or (was is none and now is some(stamp) and before.revision < stamp <= after.revision)
}

// Nothing was recorded or voided at a revision that's still to come.
spec fn State.is_valid(self) -> Bool {
  every id: EntryId {
    if @entries.row(id) is some(entry) {
      entry.recorded_at <= @revision and (entry.voided_at else 0) <= @revision
    }
  }
}

pub proof fn new_state_is_valid() { claim State {}.is_valid() }

// What counts under this id at that revision. This shares nothing with the code, and the
// claims on `record` and `void` say what it is.
pub spec fn State.counted(self, id: EntryId, revision: Revision) -> Submission? {
  entry = @entries.row(id) else return none
  if revision < entry.recorded_at { return none }
  if entry.voided_at is some(voided) and revision >= voided { return none }
  entry.submission
}

spec fn State.counts_others_as(self, before: State, id: EntryId) -> Bool {
  every other: EntryId {
    every revision: Revision {
      other == id or @counted(other, revision) == before.counted(other, revision)
    }
  }
}

pub type Receipt = recorded | duplicate

pub fn State.record(edit self, id: EntryId, submission: Submission) -> Receipt fails Rejection {
  // **A receipt means that this very game or assessment is saved, and counts from now on.**
  claim if succeeds and (old self).is_valid() {
    every revision: Revision { revision < @revision or @counted(id, revision) == submission }
  }

  // **One that's refused changes nothing.**
  claim if fails { identical(self, old self) }

  // **Sending it again adds nothing.**
  claim if (old @entries).get(id) is some(known) {
    identical(self, old self)
      and if known.submission != submission {
        fails :conflict
      } else if known.voided_at is not none {
        fails :voided
      } else {
        succeeds and result is :duplicate
      }
  }

  // A new one from before 1950 is refused as that, even if there's no room.
  claim if not (old @entries).has(id) and submission.day().year < 1950 { fails :early_date }

  // Any other is always taken if there's room, and counts from the next revision.
  claim if not (old @entries).has(id)
      and submission.day().year >= 1950
      and (old @entries).size() < 1_000_000 {
    succeeds
      and result is :recorded
      and @revision == old @revision + 1
      and every revision: Revision {
        @counted(id, revision) == if revision >= @revision { some(submission) } else { none }
      }
  }

  claim if not (old @entries).has(id)
      and submission.day().year >= 1950
      and (old @entries).size() >= 1_000_000 {
    fails :full and identical(self, old self)
  }

  claim @counts_others_as(old self, id)

  if @entries.get(id) is some(known) {
    if known.submission != submission { fail Rejection.conflict }
    if known.voided_at is not none { fail Rejection.voided }
    return :duplicate
  }

  if submission.is_too_early() { fail Rejection.early_date }
  if @entries.size() >= max_entries { fail Rejection.full }
  @revision += 1
  @entries.insert(id, Entry { submission, recorded_at: @revision })
  :recorded
}

// Stops a game or an assessment from counting. Doing that again changes nothing.
pub fn State.void(edit self, id: EntryId) {
  claim succeeds == (old @entries).has(id)
  claim if succeeds {
    @entries.get(id) is some(entry) and entry.voided_at is not none
  }

  // **A voided entry stops counting from the next revision,** and every other counts as before.
  claim if succeeds and (old self).is_valid() {
    every revision: Revision {
      @counted(id, revision)
        == if revision >= @revision { none } else { (old self).counted(id, revision) }
    }
  }

  claim @counts_others_as(old self, id)
  claim if (old @entries).get(id) is some(entry) and entry.voided_at is none {
    @revision == old @revision + 1
  } else {
    identical(self, old self)
  }

  entry = @entries.get(id) else fail Rejection.unknown_game
  if entry.voided_at is not none { return }
  @revision += 1
  @entries.put(id, Entry { ..entry, voided_at: @revision })
}

pub fn State.check_counted(self, id: EntryId, revision: Revision) {
  claim succeeds == (@counted(id, revision) is not none)

  entry = @entries.get(id) else fail Rejection.unknown_game
  if not entry.counts_at(revision) { fail Rejection.not_in_fit }
}

// Each stored id that counts at that revision, once and in order, but for one that's left out.
pub spec fn State.ids_at(self, revision: Revision, left_out: EntryId?) -> List<EntryId> {
  claim result.strictly_sorted((a, b) => a < b)
  claim every id: EntryId {
    result.has(id) == (@counted(id, revision) is not none and left_out != id)
  }

  @entries.entries()
    .map(row => row.0)
    .filter(id => @counted(id, revision) is not none and left_out != id)
}

spec fn State.game_under(self, id: EntryId, revision: Revision) -> Game? {
  if @counted(id, revision) is some(:game(game)) { game } else { none }
}

spec fn State.assessment_under(self, id: EntryId, revision: Revision) -> Assessed? {
  if @counted(id, revision) is some(:assessment(it)) {
    Assessed { name: it.name, day: it.day, id, rank: it.rank }
  } else {
    none
  }
}

pub fn State.evidence_at(self, revision: Revision, left_out: EntryId? = none) -> Evidence {
  // **A fit is given each game and assessment that counts, once,** and no other.
  spec ids = @ids_at(revision, left_out)
  claim result.games == ids.filter_map(id => @game_under(id, revision))
  claim result.assessments == ids.filter_map(id => @assessment_under(id, revision))

  var found = Evidence {}
  spec var done = List<EntryId>()
  for row in @entries.all() {
    invariant found.games == done.filter_map(id => @game_under(id, revision))
    invariant found.assessments == done.filter_map(id => @assessment_under(id, revision))
    invariant done.strictly_sorted((a, b) => a < b)
    invariant every id in done {
      every later, _ in _rest.rows_left() { id < later }
    }

    invariant every id: EntryId {
      _rest.rows_left().get(id) is none or _rest.rows_left().get(id) == @entries.row(id)
    }

    invariant every id: EntryId {
      done.has(id)
        == (not _rest.rows_left().has(id) and @counted(id, revision) is not none and left_out != id)
    }

    entry = row.value()
    if entry.counts_at(revision) and left_out != row.key() {
      match entry.submission {
        :game(game) => found.games.push(game)
        :assessment(assessment) => found.assessments.push(assessment.with_id(row.key()))
      }

      spec done = done + [row.key()]
    }
  }

  proof same_members_sorted(done, @ids_at(revision, left_out), (a, b) => a < b)

  found
}

// **Only the entries that count matter.** So `other` may have had them in another order, or have
// moved on since that revision. It may have voided the one that's left out, or never had it.
pub proof fn same_evidence_is_read(
  state: State,
  revision: Revision,
  left_out: EntryId?,
  other: State,
  other_revision: Revision,
) {
  require every id: EntryId {
    other.counted(id, other_revision)
      == if left_out == id { none } else { state.counted(id, revision) }
  }

  claim state.evidence_at(revision, left_out) == other.evidence_at(other_revision)

  same_members_sorted(
    state.ids_at(revision, left_out),
    other.ids_at(other_revision, none),
    (a, b) => a < b,
  )
}

pub fn State.mark_fitted(edit self, revision: Revision) { @fitted = revision }
