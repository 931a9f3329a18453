// Proposes which requests to grant. It goes from the oldest seed to the newest, and grants each
// request that wouldn't cross with a confirmed turn or with one that it has already granted.
import ./crossing { Bloom, Neighbors, crosses, would_cross }

pub data Proposal { granted: List<Bloom> = [], passed_over: List<Bloom> = [] }

// A lower rank goes first. Between seeds of the same year, that's whoever asked first.
pub fn rank(request: Bloom) -> (Int, Moment) { (request.harvest_year, request.asked_at) }

pub fn propose(confirmed: [Bloom], requests: [Bloom], neighbors: Neighbors) -> Proposal {
  // Each request gets one answer.
  claim is_permutation(result.granted + result.passed_over, requests)

  // Nothing that's granted would cross with a confirmed turn, or with anything else that's granted.
  claim every a in result.granted {
    every b in confirmed { not crosses(a, b, neighbors) }
  }

  claim every a in result.granted {
    every b in result.granted { not crosses(a, b, neighbors) }
  }

  // Nobody is passed over without cause, or for newer seed, or for a later request of the same age.
  claim every loser in result.passed_over {
    (any turn in confirmed { crosses(loser, turn, neighbors) })
      or (any winner in result.granted {
        crosses(loser, winner, neighbors) and goes_before(winner, loser)
      })
  }

  var proposal = Proposal {}
  queue = requests.sorted_by(rank)
  for done, request in queue {
    invariant is_permutation(proposal.granted + proposal.passed_over, queue[..done])
    invariant every winner in proposal.granted {
      every later in done..queue.size { goes_before(winner, queue[later]) }
    }

    is_blocked = confirmed.any(turn => would_cross(request, turn, neighbors))
      or proposal.granted.any(winner => would_cross(request, winner, neighbors))
    if is_blocked { proposal.passed_over.push(request) } else { proposal.granted.push(request) }
  }

  proposal
}

spec fn goes_before(a: Bloom, b: Bloom) -> Bool {
  a.harvest_year < b.harvest_year or (a.harvest_year == b.harvest_year and a.asked_at <= b.asked_at)
}
