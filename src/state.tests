import time
import ./assessments { Assessment }
import ./samples { win }

fn assessment(day: time.Date) -> Submission {
  :assessment(Assessment { day, name: "ann", rank: 0 })
}

fn with_two_games() -> State {
  var state = State {}
  _ = state.record("z", :game(win(5, "ann", "bo")))
  _ = state.record("a", :game(win(0, "bo", "cy")))
  state
}

test "each revision keeps the games that it had" {
  var state = with_two_games()
  expect state.record("z", :game(win(5, "ann", "bo"))) == :duplicate
  expect state.revision == 2
  expect state.evidence_at(0).games.is_empty()
  expect state.evidence_at(1).games == [win(5, "ann", "bo")]
  expect state.evidence_at(2).games == [win(0, "bo", "cy"), win(5, "ann", "bo")]
}

test "assessments share the ids and the revisions with games" {
  var state = with_two_games()
  expect state.record("a", assessment(samples.day(0))) fails :conflict
  expect state.record("m", assessment(samples.day(0))) == :recorded
  state.void("m")

  games = state.evidence_at(2).games
  expect state.evidence_at(3) == Evidence {
    games,
    assessments: [Assessed { name: "ann", day: samples.day(0), id: "m", rank: 0 }],
  }

  expect state.evidence_at(3, left_out: "m") == Evidence { games }
  expect state.evidence_at(each(2, 4)) == Evidence { games }
}

fn is_allowed(make_edit: fn(edit State) fails Rejection) -> Bool {
  before = with_two_games()
  var after = copy before, tx = saved_state.fake_tx("", Moment.epoch())
  make_edit(edit after)
  saved_state.run_rules(before, after, edit tx)
  tx.broken_rule is none
}

// These break each rule on purpose, which the commands never do.
test "the rules refuse any change to the past" {
  expect is_allowed(state => { _ = state.record("new", :game(win(0, "ann", "cy"))) })
  expect not is_allowed(state => state.entries.remove("a"))
  expect not is_allowed(state => {
    _ = state.entries.update("a", it => {
      it.submission = :game(Game { ..win(0, "bo", "cy"), winner: :draw })
    })
  })

  expect not is_allowed(state => state.entries.insert("new", Entry {
    submission: :game(win(0, "ann", "cy")),
    recorded_at: 2,
  }))

  expect not is_allowed(state => { state.revision = 1 })
}

test "the rules refuse to add a game or an assessment from before 1950, whatever adds it" (
  day: time.Date,
) {
  submission = each(Submission.game(Game { ..win(0, "ann", "cy"), day }), assessment(day))
  entry = Entry { submission, recorded_at: 3 }
  expect (day >= time.Date { year: 1950, month: 1, day: 1 }) == is_allowed(state => {
    state.revision = 3
    state.entries.insert("new", entry)
  })
}

test "the fit can't be of games that don't exist yet" {
  expect is_allowed(state => state.mark_fitted(2))
  expect not is_allowed(state => state.mark_fitted(3))
}

test "the fit can't go back to an older revision" {
  var before = with_two_games()
  before.mark_fitted(2)
  var after = copy before, tx = saved_state.fake_tx("", Moment.epoch())
  after.mark_fitted(1)
  saved_state.run_rules(before, after, edit tx)
  expect tx.broken_rule is not none
}

test "a voided game counts in the revisions before it was voided, and can't come back" {
  var state = with_two_games()
  state.void("a")
  state.void("a")
  expect state.record("a", :game(win(0, "bo", "cy"))) fails :voided
  expect state.revision == 3
  expect state.evidence_at(2).games.size == 2
  expect state.evidence_at(3).games == [win(5, "ann", "bo")]

  expect is_allowed(it => it.void("a"))
  expect not is_allowed(it => {
    _ = it.entries.update("a", entry => { entry.voided_at = 2 })
  })
}
