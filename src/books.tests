// Compares the real books with a slow, plain model, over generated years of votes and
// cancellations.
import server/private_rows { Private }
import server/saved_state
import ../share/outing { Details }
import ../share/vote { Choice, Schedule }
import ./roles { Role }
import ./settling
import ./state { Account, Ballot, State, Vote, unsealed }

type Member = Size where it < 5
type Place = Size where it < 3

// A vote has the members who took part, each with the places that they ticked.
type Step = vote(List<(Member, List<Place>)>) | cancel(vote_number: u8)

// `payments` has what each member paid in each vote, or none if there's nothing to cancel.
data Model { held: List<Int> = List.filled(5, 0), payments: List<List<Int>?> = [] }

// Returns the winner's place. A hat goes round its supporters, and each who still has a credit
// drops one in, until a round ends with the cost in the hat or nobody has any left.
fn Model.hold_vote(edit self, ballots: Map<Member, List<Place>>) -> Place? {
  var behind = [0, 0, 0]
  for member, ticks in ballots {
    @held[member] += 100
    for place in Set.of(ticks) { behind[place] += @held[member] }
  }

  most = behind.max() else 0
  if most == 0 {
    @payments.push(none)
    return none
  }

  winner = behind.find(most) else panic("that's one of them")
  var paid = List.filled(5, 0)
  while paid.sum() < 100 * ballots.size and paid.sum() < most {
    for member, ticks in ballots {
      if not ticks.has(winner) or @held[member] == 0 { continue }
      @held[member] -= 1
      paid[member] += 1
    }
  }

  @payments.push(paid)
  winner
}

// Returns false if that vote has no outing to cancel.
fn Model.cancel(edit self, vote_number: Size) -> Bool {
  if vote_number >= @payments.size { return false }
  paid = @payments[vote_number].take() else return false
  for member, credits in paid { @held[member] += credits }
  true
}

fn add_vote(edit db: State, id: Str, ballots: Map<Member, List<Place>>) {
  choices = ["0", "1", "2"].map(place => Choice { id: place, details: Details { title: place } })
  schedule = Schedule { closes_at: Moment.epoch(), leaves_at: Moment.epoch() }
  db.votes.insert(id, Vote { choices, schedule, status: :open })
  for member, places in ballots {
    ballot = Ballot { ticks: places.map(place => "{place}") }
    db.ballots.insert((id, "{member}"), Private("{member}", ballot))
  }
}

fn held_by(db: State, member: Member) -> Int {
  unsealed(db.accounts.get("{member}") else return 0).held
}

test "every winner and every balance is the model's" (steps: [Step]) {
  var db = State {}, model = Model {}
  tx = saved_state.fake_tx("ann", Moment.epoch(), Role.committee.rank())
  for step in steps {
    match step {
      :vote(cast) => {
        (id, ballots) = ("{model.payments.size}", Map.of(cast, it => it))
        add_vote(edit db, id, ballots)
        settling.close(edit db, tx, id)
        expect db.vote(id).status.winner() == model.hold_vote(ballots).map(place => "{place}")
      }
      :cancel(number) => if model.cancel(number % 8) {
        settling.cancel(edit db, tx, "{number % 8}")
      }
    }

    for member, held in model.held { expect held_by(db, member) == held }
  }
}
