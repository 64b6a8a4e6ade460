import ./samples { day, win, Sketch }

test "a student has one point for each day played" {
  history = History(tallies.tally([win(9, "bo", "ann"), win(2, "ann", "cy"), win(2, "ann", "bo")]))
  expect history.timelines.map(it => (it.name, it.span.first, it.span.end))
    == [("ann", 0, 2), ("bo", 2, 4), ("cy", 4, 5)]
  expect history.days == [day(2), day(9), day(2), day(9), day(2)]
  expect history.meetings.map(it => (it.black, it.white)) == [(0, 2), (0, 4), (3, 1)]
}

test "each meeting leads back to its own students and day" (sketches: List<Sketch>) {
  all = tallies.tally(samples.games_of(sketches))
  history = History(all)
  expect history.meetings.size == all.size
  for at, meeting in history.meetings {
    fixture = all[at].fixture
    expect history.timelines[history.student_at(meeting.black)].name == fixture.black
    expect history.timelines[history.student_at(meeting.white)].name == fixture.white
    expect history.days[meeting.black] == fixture.day and history.days[meeting.white] == fixture.day
  }
}

test "a chain may be spread over different days" {
  played = [win(0, "ann", "bo"), win(400, "eve", "bo"), win(7, "cy", "di")]
  expect History(tallies.tally(played)).group_labels() == [0, 0, 2, 2, 0]
}
