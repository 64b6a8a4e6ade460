// Makes the fits that clients ask for, one at a time. It belongs to no connection, so callers share
// a fit, and it goes on if they leave.
import tasks
import server/rules
import server/saved_state
import ./board { Board, Published, Report }
import ./fitting
import ./state { database, Revision, State }

// Makes the last published fit again, at startup. Only its revision was saved, since the same
// evidence always gives the same fit. Returns none if it's canceled.
pub fn restore() -> Published? {
  claim if result is some(published) {
    is_fit_of_all(published) and any saved_state.Database<State>.state(_) returned saved {
      published.revision == saved.fitted
    }
  }

  revision = database.state().fitted
  Published { revision, fit: try fitting.run_saved(revision, left_out: none, _ => {}) }
}

// Whether the fit was made of the revision that it names, with nothing left out.
spec fn is_fit_of_all(published: Published) -> Bool {
  any saved_state.Database<State>.state(_) returned saved {
    fitting.is_fit_of(published.fit, saved.evidence_at(published.revision))
  }
}

// Runs until it's canceled.
pub fn run() {
  claim before Board.publish(published) {
    any fit_and_save(_) returned some(made) { identical(made, published) }
  }

  while board.changed.wait_until(forever, has_work) and not tasks.is_canceled() {
    revision = database.state().revision
    published = tasks.isolated(() => fit_and_save(revision)) catch e {
      Log.line("the fit of revision {revision} failed: {e}")
      none
    }

    if published is some(finished) { Board.publish(finished) } else { Board.give_up(revision) }
  }
}

fn has_work() -> Bool {
  news = Board.news()
  news.wanted > news.published
}

// The revision is saved before any answer comes from it, so a restart never goes back to an older
// fit.
fn fit_and_save(revision: Revision) -> Published? {
  claim if succeeds and result is some(published) {
    published.revision == revision
      and is_fit_of_all(published)
      and saved_state.Database.change returned _
  }

  fit = try fitting.run_saved(revision, left_out: none, progress => Board.report(Report {
    revision,
    progress,
  }))

  database.change(rules.no_caller(), (state, tx) => {
    tx.allow_when_full()
    state.mark_fitted(revision)
  })

  Published { revision, fit }
}
