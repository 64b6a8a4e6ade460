// Runs a whole fit on a helper thread, so that the server goes on answering meanwhile.
import cores
import server/saved_state
import ./fits { Fit }
import ./games { Game, EntryId }
import ./history { History }
import ./model { Model }
import ./solver
import ./state { database, Revision, State }
import ./tallies

pub data Progress { round: Int, percent: Int }

// Fits the stored games as they were at that revision.
pub fn run_saved<E>(
  revision: Revision,
  left_out: EntryId?,
  report: fn(Progress) fails E,
) -> Frozen<Fit>? fails E {
  claim if succeeds and result is some(fit) {
    any saved_state.Database<State>.state(_) returned saved {
      is_fit_of(fit, saved.games_at(revision, left_out))
    }
  }

  saved = database.state()
  played = try read_games(saved, revision, left_out)
  run(played, report)
}

fn read_games(saved: Frozen<State>, revision: Revision, left_out: EntryId?) -> Frozen<List<Game>>? {
  claim if result is some(played) {
    saved.games_at(revision, left_out) returns _
      and identical(played.value, saved.games_at(revision, left_out))
  }

  cores.compute(() => Frozen.of(saved.games_at(revision, left_out)))
}

// Reports its progress as it starts, and after each round. Returns none if it's canceled.
//
// It always starts from nothing. Starting from the last fit would be quicker, but then the answer
// would depend a little on which games had been entered by then.
fn run<E>(played: [Game], report: fn(Progress) fails E) -> Frozen<Fit>? fails E {
  claim if succeeds and result is some(fit) { is_fit_of(fit, played) }

  report(Progress { round: 0, percent: 0 })
  history = try cores.compute(() => Frozen.of(History.of_games(played)))
  prove history.has_games(played)
  prove identical(history.value, History.of_games(played))
  model = try cores.compute(() => Frozen.of(Model(history)))
  prove identical(model.value, Model(history))
  var estimate = try start(model)
  spec var rounds = 0
  while not estimate.is_settled() {
    invariant identical(estimate.value, fit_at_once.given(history).after(rounds).estimate)

    spec rounds += 1
    estimate = try improve(model, estimate)
    report(Progress { round: estimate.rounds, percent: estimate.percent_done() })
  }

  cores.compute(() => {
    fit = Fit(history, model, estimate)
    prove fit.is_of(played)
    prove identical(fit, fit_at_once(history))
    Frozen.of(fit)
  })
}

fn start(model: Frozen<Model>) -> Frozen<solver.Estimate>? {
  claim if result is some(estimate) {
    solver.start(model) returns _ and identical(estimate.value, solver.start(model))
  }

  cores.compute(() => Frozen.of(solver.start(model)))
}

fn improve(model: Frozen<Model>, last: Frozen<solver.Estimate>) -> Frozen<solver.Estimate>? {
  claim if result is some(estimate) {
    solver.improve(model, last) returns _ and identical(estimate.value, solver.improve(model, last))
  }

  cores.compute(() => Frozen.of(solver.improve(model, last)))
}

// Whether this is the one fit that those games have.
pub spec fn is_fit_of(fit: Fit, played: [Game]) -> Bool {
  opaque
  played.size <= 1 << 48  // which any real list is
    and fit.is_of(played)
    and History.of_games(played) returns _
    and fit_at_once(History.of_games(played)) returns _
    and identical(fit, fit_at_once(History.of_games(played)))
}

// What `run` works out. It can't wait or see anything but its argument. Only proofs use it.
fn fit_at_once(history: History) -> Fit {
  model = Model(history)
  var estimate = solver.start(model)
  while not estimate.is_settled() { estimate = solver.improve(model, estimate) }

  Fit(history, model, estimate)
}

// **The order of entry changes nothing in a fit,** down to its last rating and place.
pub proof fn order_is_ignored(played: [Game], fit: Fit, shuffled: [Game], other: Fit) {
  require is_permutation(played, shuffled), is_fit_of(fit, played), is_fit_of(other, shuffled)

  claim identical(fit, other)

  tallies.order_is_ignored(played, shuffled)
}
