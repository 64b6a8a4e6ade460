import ./history { History }
import ./model { Model }
import ./solver

fn published(revision: Revision) -> Published {
  (history, model) = (History([]), Model(History([]), []))
  estimate = solver.start(model)
  Published { revision, fit: Frozen.of(Fit(history, [], model, estimate)) }
}

test "giving up on a fit drops only the requests that it would have met" {
  var notices = Notices(published(1))
  notices.want(5)
  notices.want(3)
  notices.give_up(3)
  expect notices.news() == News { published: 1, wanted: 5, reports: [] }
  notices.give_up(5)
  expect notices.news() == News { published: 1, wanted: 1, reports: [] }
}
