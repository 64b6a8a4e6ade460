// Answers FIT, whose callers follow the fitter's work from the board.
import server/listener
import ./board { Board }
import ./long_calls { give_way_to_shutdown }
import ./rejection { Rejection }
import ./replies
import ./state { database }

// Asks for a fit that has everything confirmed so far, and sends its progress until it's published.
pub fn follow_fit(edit connection: listener.Connection) {
  target = database.state().revision
  Board.want(target)
  var sent = (Board.news().published + 1, -1)  // A fit that's already finished isn't news.
  loop {
    news = Board.news()
    for report in news.reports {
      if report.position() <= sent { continue }
      connection.send(replies.progress(report.revision, report.progress))
      sent = report.position()
    }

    if news.published >= target { return connection.send(replies.summary(Board.latest())) }
    if news.wanted < target { fail Rejection.fit_failed }
    give_way_to_shutdown(edit connection)

    // A client that has closed its sending side may still be reading, so that doesn't end the call.
    _ = connection.wait_for(board.changed, 500ms, () => Board.news() != news)
  }
}
