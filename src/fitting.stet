// Runs a whole fit on a helper thread, so that the server goes on answering meanwhile.
import cores
import server/saved_state
import ./anchors { Membership }
import ./assessments
import ./evidence { Evidence }
import ./fits { Fit }
import ./history { History }
import ./model { Model }
import ./names { EntryId }
import ./solver
import ./state { database, Revision, State }
import ./tallies

pub data Progress { round: Int, percent: Int }

// Fits the stored evidence as it was at that revision.
pub fn run_saved<E>(
  revision: Revision,
  left_out: EntryId?,
  report: fn(Progress) fails E,
) -> Frozen<Fit>? fails E {
  claim if succeeds and result is some(fit) {
    any saved_state.Database<State>.state(_) returned saved {
      is_fit_of(fit, saved.evidence_at(revision, left_out))
    }
  }

  saved = database.state()
  evidence = try read_evidence(saved, revision, left_out)
  run(evidence, report)
}

fn read_evidence(
  saved: Frozen<State>,
  revision: Revision,
  left_out: EntryId?,
) -> Frozen<Evidence>? {
  claim if result is some(evidence) {
    saved.evidence_at(revision, left_out) returns _
      and identical(evidence.value, saved.evidence_at(revision, left_out))
  }

  cores.compute(() => Frozen.of(saved.evidence_at(revision, left_out)))
}

// Reports its progress as it starts, and after each round. Returns none if it's canceled.
//
// It always starts from nothing. Starting from the last fit would be quicker, but then the answer
// would depend a little on what had been entered by then.
fn run<E>(evidence: Evidence, report: fn(Progress) fails E) -> Frozen<Fit>? fails E {
  claim if succeeds and result is some(fit) { is_fit_of(fit, evidence) }

  report(Progress { round: 0, percent: 0 })
  history = try history_of(evidence)
  members = try members_of(history)
  model = try model_of(history, members)
  var estimate = try start(model)
  spec var rounds = 0
  while not estimate.is_settled() {
    invariant identical(estimate.value, fit_at_once.given(history).after(rounds).estimate)

    spec rounds += 1
    estimate = try improve(model, estimate)
    report(Progress { round: estimate.rounds, percent: estimate.percent_done() })
  }

  cores.compute(() => {
    fit = Fit(history, members, model, estimate)
    prove fit.is_of(evidence)
    prove identical(fit, fit_at_once(history))
    Frozen.of(fit)
  })
}

// Each stage has a function and a claim of its own. With them written out in `run`, proving
// `run_saved` takes minutes.
fn history_of(evidence: Evidence) -> Frozen<History>? {
  claim if result is some(history) {
    history.has_evidence(evidence)
      and History.of_evidence(evidence) returns _
      and identical(history.value, History.of_evidence(evidence))
  }

  cores.compute(() => Frozen.of(History.of_evidence(evidence)))
}

fn members_of(history: Frozen<History>) -> Frozen<List<Membership>>? {
  claim if result is some(members) {
    anchors.memberships(history) returns _
      and identical(members.value, anchors.memberships(history))
  }

  cores.compute(() => Frozen.of(anchors.memberships(history)))
}

fn model_of(history: Frozen<History>, members: Frozen<List<Membership>>) -> Frozen<Model>? {
  claim if result is some(model) {
    Model(history, members) returns _ and identical(model.value, Model(history, members))
  }

  cores.compute(() => Frozen.of(Model(history, members)))
}

fn start(model: Frozen<Model>) -> Frozen<solver.Estimate>? {
  claim if result is some(estimate) {
    solver.start(model) returns _ and identical(estimate.value, solver.start(model))
  }

  cores.compute(() => Frozen.of(solver.start(model)))
}

fn improve(model: Frozen<Model>, last: Frozen<solver.Estimate>) -> Frozen<solver.Estimate>? {
  claim if result is some(estimate) {
    solver.improve(model, last) returns _ and identical(estimate.value, solver.improve(model, last))
  }

  cores.compute(() => Frozen.of(solver.improve(model, last)))
}

// Whether this is the one fit that the evidence has.
pub spec fn is_fit_of(fit: Fit, evidence: Evidence) -> Bool {
  opaque
  evidence.games.size <= 1 << 48  // which any real list is
    and evidence.assessments.size <= 1 << 48
    and fit.is_of(evidence)
    and History.of_evidence(evidence) returns _
    and fit_at_once(History.of_evidence(evidence)) returns _
    and identical(fit, fit_at_once(History.of_evidence(evidence)))
}

// What `run` works out. It can't wait or see anything but its argument. Only proofs use it.
fn fit_at_once(history: History) -> Fit {
  members = anchors.memberships(history)
  model = Model(history, members)
  var estimate = solver.start(model)
  while not estimate.is_settled() { estimate = solver.improve(model, estimate) }

  Fit(history, members, model, estimate)
}

// **The order of entry changes nothing in a fit,** down to its last rating and place.
pub proof fn order_is_ignored(evidence: Evidence, fit: Fit, shuffled: Evidence, other: Fit) {
  require evidence.is_reordering_of(shuffled), is_fit_of(fit, evidence), is_fit_of(other, shuffled)

  claim identical(fit, other)

  tallies.order_is_ignored(evidence.games, shuffled.games)
  assessments.order_is_ignored(evidence.assessments, shuffled.assessments)
}
