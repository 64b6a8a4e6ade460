// Words the replies that come from a fit. A reply is any number of lines of data, and then one that
// begins with OK.
import ./board { Published }
import ./fitting { Progress }
import ./state { Revision }

pub fn progress(revision: Revision, done: Progress) -> Text {
  "PROGRESS fit={revision} round={done.round} percent={done.percent}\n"
}

pub fn summary(published: Published) -> Text {
  Published { revision, fit } = published
  "OK fit={revision} games={fit.game_count} students={fit.students.size}\n"
}
