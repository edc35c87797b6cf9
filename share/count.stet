// How a vote is counted. The server closes each vote with this, and the page's worked example runs
// the same code.

// What each voter gains when a vote closes. Saved ballots are checked against this, so changing it
// after a release takes a migration.
pub const grant = 100

pub type Credits = Int where it >= 0

// `credits` is the voter's balance, with this closing's grant already in it.
pub data Voter { ticks: List<Text>, credits: Credits }

// Each voter who ticked `winner` pays `share`, or all that they hold if that's less.
pub data Decision { winner: Text, share: Credits }

// `choices` are the outings' ids, in the ballot's order. Returns none if nobody ticked any.
pub fn decide(choices: [Text], voters: [Voter]) -> Decision? {
  claim is_fair(choices, voters, result)

  winner = choices[try leader(choices, voters)]
  Decision { winner, share: smallest_share(voters, winner) }
}

pub spec fn is_fair(choices: [Text], voters: [Voter], decision: Decision?) -> Bool {
  some(Decision { winner, share }) = decision
    else return every choice in choices { total_behind(voters, choice) == 0 }
  place = choices.find(winner) else return false
  most = total_behind(voters, winner)
  cost = min(grant * voters.size, most)

  // No outing has more behind it, and none that's listed earlier has as much. The supporters cover
  // the cost, and a share of one credit less wouldn't have.
  most > 0
    and every choice in choices { total_behind(voters, choice) <= most }
    and every i in 0..place { total_behind(voters, choices[i]) < most }
    and total_paid(voters, winner, share - 1) < cost <= total_paid(voters, winner, share)
}

pub spec fn total_behind(voters: [Voter], outing_id: Str) -> Int {
  voters.sum(voter => if voter.ticks.has(outing_id) { voter.credits } else { 0 })
}

pub spec fn total_paid(voters: [Voter], outing_id: Str, share: Int) -> Int {
  voters.sum(voter => min(share, if voter.ticks.has(outing_id) { voter.credits } else { 0 }))
}

pub fn Decision.payment(self, voter: Voter) -> Credits {
  claim if voter.ticks.has(@winner) { result == min(@share, voter.credits) }

  // Nobody pays for what they didn't tick, or is left in debt.
  claim if result > 0 { voter.ticks.has(@winner) }
  claim result <= voter.credits

  min(@share, voter.credits_behind(@winner))
}

// A voter's whole balance stands behind each outing that they tick, so within one vote, a second
// tick never weakens the first.
fn Voter.credits_behind(self, outing_id: Str) -> Credits {
  claim result == if @ticks.has(outing_id) { @credits } else { 0 }

  if @ticks.has(outing_id) { @credits } else { 0 }
}

pub fn backing(voters: [Voter], outing_id: Str) -> Int {
  claim result == voters.filter(voter => voter.ticks.has(outing_id)).sum(voter => voter.credits)
  claim result == total_behind(voters, outing_id)

  voters.sum(voter => voter.credits_behind(outing_id))
}

fn collected(voters: [Voter], outing_id: Str, share: Int) -> Int {
  claim result == total_paid(voters, outing_id, share)
  claim if share >= 0 {
    result
      == voters.filter(voter => voter.ticks.has(outing_id)).sum(voter => min(share, voter.credits))
  }

  voters.sum(voter => min(share, voter.credits_behind(outing_id)))
}

// Returns the winner's place on the ballot. A tie goes to the one that's listed first.
fn leader(choices: [Text], voters: [Voter]) -> Size? {
  claim if result is some(place) {
    place < choices.size and every i in 0..place {
      total_behind(voters, choices[i]) < total_behind(voters, choices[place])
    }
  }

  var best: Size? = none, most = 0
  for place, choice in choices {
    invariant every i in 0..place { total_behind(voters, choices[i]) <= most }
    invariant if best is some(at) {
      at < place and most == total_behind(voters, choices[at]) > 0
    } else {
      most == 0
    }

    credits = backing(voters, choice)
    if credits > most { (best, most) = (place, credits) }
  }

  best
}

// An outing costs as many credits as the closing handed out, so a group's turns come about as often
// as its size deserves. Supporters who hold less than that pay what they have. The share is rounded
// up to a whole credit, so that nobody has to be picked to pay the odd ones.
fn smallest_share(voters: [Voter], winner: Str) -> Credits {
  cost = min(grant * voters.size, backing(voters, winner))
  var share = 0
  while collected(voters, winner, share) < cost {
    invariant share == 0 or total_paid(voters, winner, share - 1) < cost

    share += 1
  }

  share
}
