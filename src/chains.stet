// What it means for a chain of games to join two students, by their names. Only proofs use this.
import ./games { Game }
import ./names { Name }

// The students that a chain goes through, including those at its ends.
spec data Chain { names: List<Name> }

pub spec fn have_met(played: [Game], a: Name, b: Name) -> Bool {
  any game in played {
    (game.black == a and game.white == b) or (game.black == b and game.white == a)
  }
}

// Whether the chain goes from one student to the other, with a game for each step.
spec fn leads(played: [Game], chain: Chain, from: Name, to: Name) -> Bool {
  chain.names.size > 0
    and chain.names[0] == from
    and chain.names[chain.names.size - 1] == to
    and every i in 1..chain.names.size { have_met(played, chain.names[i - 1], chain.names[i]) }
}

pub spec fn are_joined(played: [Game], a: Name, b: Name) -> Bool {
  any chain: Chain { leads(played, chain, a, b) }
}

pub proof fn joins_self(played: [Game], name: Name) {
  claim are_joined(played, name, name)

  prove leads(played, Chain { names: [name] }, name, name)
}

// A game between b and c joins the chains that end and begin there.
pub proof fn joins_across(played: [Game], a: Name, b: Name, c: Name, d: Name) {
  claim if are_joined(played, a, b) and have_met(played, b, c) and are_joined(played, c, d) {
    are_joined(played, a, d)
  }

  prove every first: Chain {
    every second: Chain {
      if leads(played, first, a, b) and have_met(played, b, c) and leads(played, second, c, d) {
        leads(played, Chain { names: first.names + second.names }, a, d)
      }
    }
  }
}

// If the two students of every game have the same label, a chain never leads to another label.
pub proof fn stays_in_group(played: [Game], label: fn(Name) -> Int, a: Name, b: Name) {
  require every game in played { label(game.black) == label(game.white) }

  claim if are_joined(played, a, b) { label(a) == label(b) }

  prove every chain: Chain {
    if leads(played, chain, a, b) {
      every i in 0..chain.names.size { label(chain.names[i]) == label(a) }
    }
  }
}
