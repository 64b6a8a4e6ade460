// Makes the fits that clients ask for, one at a time. It belongs to no connection, so callers share
// a fit, and it goes on if they leave.
import tasks
import server/rules
import ./board { Board, Published, Report }
import ./fitting
import ./state { database, Revision }

// Makes the last published fit again, at startup. Only its revision was saved, since the same games
// always give the same fit. Returns none if it's canceled.
pub fn restore() -> Published? {
  revision = database.state().fitted
  Published { revision, fit: try fitting.run_saved(revision, left_out: none, _ => {}) }
}

// Runs until it's canceled.
pub fn run() {
  while board.changed.wait_until(forever, has_work) and not tasks.is_canceled() {
    revision = database.state().revision
    published = tasks.isolated(() => fit_and_save(revision)) catch e {
      Log.line("the fit of revision {revision} failed: {e}")
      none
    }

    if published is some(finished) { Board.publish(finished) } else { Board.give_up(revision) }
  }
}

fn has_work() -> Bool {
  news = Board.news()
  news.wanted > news.published
}

// The revision is saved before any answer comes from it, so a restart never goes back to an older
// fit.
fn fit_and_save(revision: Revision) -> Published? {
  fit = try fitting.run_saved(revision, left_out: none, progress => Board.report(Report {
    revision,
    progress,
  }))

  database.change(rules.no_caller(), (state, tx) => {
    tx.allow_when_full()
    state.mark_fitted(revision)
  })

  Published { revision, fit }
}
