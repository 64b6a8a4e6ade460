// Makes the fits that clients ask for, one at a time. It belongs to no connection, so callers share
// a fit, and it goes on if they leave.
import tasks
import ./board { Board, Published, Report }
import ./fitting
import ./state { database, Revision }

// Runs until it's canceled.
pub fn run() {
  while board.changed.wait_until(forever, has_work) and not tasks.is_canceled() {
    revision = database.state().revision
    published = tasks.isolated(() => fit(revision)) catch e {
      Log.line("the fit of revision {revision} failed: {e}")
      none
    }

    if published is some(finished) { Board.publish(finished) } else { Board.give_up(revision) }
  }
}

fn has_work() -> Bool {
  news = Board.news()
  news.wanted > news.published
}

fn fit(revision: Revision) -> Published? {
  finished = try fitting.run_saved(revision, left_out: none, progress => Board.report(Report {
    revision,
    progress,
  }))

  Published { revision, fit: finished }
}
