// Runs a whole fit on a helper thread, so that the server goes on answering meanwhile.
import cores
import server/saved_state
import ./fits { Fit }
import ./games { Game, GameId }
import ./history { History }
import ./model { Model }
import ./solver
import ./state { database, Revision, State }

pub data Progress { round: Int, percent: Int }

// Fits the stored games as they were at that revision.
pub fn run_saved<E>(
  revision: Revision,
  left_out: GameId?,
  report: fn(Progress) fails E,
) -> Frozen<Fit>? fails E {
  claim if succeeds and result is some(fit) {
    any saved_state.Database<State>.state(_) returned saved {
      fit.is_of(saved.games_at(revision, left_out))
    }
  }

  saved = database.state()
  played = try cores.compute(() => Frozen.of(saved.games_at(revision, left_out)))
  prove identical(played.value, saved.games_at(revision, left_out))
  run(played, report)
}

// Reports its progress as it starts, and after each round. Returns none if it's canceled.
//
// It always starts from nothing. Starting from the last fit would be quicker, but then the answer
// would depend a little on which games had been entered by then.
fn run<E>(played: [Game], report: fn(Progress) fails E) -> Frozen<Fit>? fails E {
  claim if succeeds and result is some(fit) { fit.is_of(played) }

  report(Progress { round: 0, percent: 0 })
  history = try cores.compute(() => Frozen.of(History.of_games(played)))
  prove history.has_games(played)
  model = try cores.compute(() => Frozen.of(Model(history)))
  var estimate = try cores.compute(() => Frozen.of(solver.start(model)))
  while not estimate.is_settled() {
    estimate = try cores.compute(() => Frozen.of(solver.improve(model, estimate)))
    report(Progress { round: estimate.rounds, percent: estimate.percent_done() })
  }

  cores.compute(() => {
    fit = Fit(history, model, estimate)
    prove fit.is_of(played)
    Frozen.of(fit)
  })
}
