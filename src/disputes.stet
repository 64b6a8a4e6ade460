// Answers WITHOUT, whose callers take turns to make a fit of their own.
import server/listener
import server/saved_state
import server/slots
import ./board { Board }
import ./fitting
import ./long_calls { give_way_to_shutdown, stream }
import ./names { EntryId }
import ./rejection { Rejection }
import ./replies
import ./state { database, State }

// Each WITHOUT takes a core, and as much memory as a fit.
const max_disputes_at_once = 2
const max_wait_for_turn = 60s

// Fits the published fit's evidence again, but for one game or assessment.
pub fn rank_without(edit connection: listener.Connection, id: EntryId) {
  // **A dispute changes nothing.**
  claim saved_state.Database.change never called
  claim Board.publish never called

  // It works no further once it finds that its caller has gone.
  claim before fitting.improve(_, _) {
    listener.Connection.send never failed and listener.Connection.flush never failed
  }

  // What it shows is a fit of the published revision's evidence, without that one.
  claim before replies.ranking_without(shown, named, other, _) {
    named == id
      and (last Board.latest returned latest and identical(shown, latest))
      and any saved_state.Database<State>.state(_) returned saved {
        fitting.is_fit_of(other, saved.evidence_at(shown.revision, left_out: id))
      }
  }

  published = Board.latest()
  revision = published.revision
  database.state().check_counted(id, revision)
  give_way_to_shutdown(edit connection)

  slots.run_when_free("disputes", dispute_slots, max_wait_for_turn, () => {
    other = fitting.run_saved(revision, left_out: id, progress => {
      connection.send(replies.progress(revision, progress))
      give_way_to_shutdown(edit connection)
    }) else fail listener.EndReason.aborted

    stream(edit connection, emit => replies.ranking_without(published, id, other, emit))
  }) else {
    give_way_to_shutdown(edit connection)  // A shutdown also ends the wait.
    fail Rejection.busy
  }
}

fn dispute_slots() -> Int? {
  if listener.is_draining() { none } else { max_disputes_at_once }
}
