// Compares the real books with a slow, plain model, over generated years of votes and
// cancellations, on a clock that can be set either way.
import server/backend { Tx }
import server/saved_state
import ../share/outing { Details }
import ../share/vote { Choice, Schedule }
import ./ballots
import ./credits
import ./roles { Role }
import ./settling
import ./state { State, Vote }

type Member = Size where it < 5
type Place = Size where it < 3

// A vote has the members who took part, each with the places that they ticked.
type Step = vote(List<(Member, List<Place>)>) | cancel(vote_number: u8) | set_clock(days: i8)

// `payments` has what each member paid in each vote, or none if there's nothing to cancel.
// `statements` has each member's balance after each of their votes and refunds.
data Model {
  held: List<Int> = List.filled(5, 0),
  payments: List<List<Int>?> = [],
  statements: List<List<Int>> = List<List<Int>>.filled(5, []),
}

// Returns the winner's place. A hat goes round its supporters, and each who still has a credit
// drops one in, until a round ends with the cost in the hat or nobody has any left.
fn Model.hold_vote(edit self, cast: Map<Member, List<Place>>) -> Place? {
  var behind = [0, 0, 0]
  for member, ticks in cast {
    @held[member] += 100
    for place in Set.of(ticks) { behind[place] += @held[member] }
  }

  most = behind.max() else 0
  if most == 0 {
    @payments.push(none)
    return none
  }

  winner = behind.find(most) else panic("that's one of them")
  var paid = List.filled(5, 0)
  while paid.sum() < 100 * cast.size and paid.sum() < most {
    for member, ticks in cast {
      if not ticks.has(winner) or @held[member] == 0 { continue }
      @held[member] -= 1
      paid[member] += 1
    }
  }

  @payments.push(paid)
  winner
}

// Returns false if that vote has no outing to cancel.
fn Model.cancel(edit self, vote_number: Size) -> Bool {
  if vote_number >= @payments.size { return false }
  paid = @payments[vote_number].take() else return false
  for member, amount in paid {
    @held[member] += amount
    if amount > 0 { @statements[member].push(@held[member]) }
  }

  true
}

// The real rows, and the time of their last change.
data Books { db: State = State {}, now: Moment = Moment.epoch() }

// Makes a change an hour after the last one, and expects the rules to accept it.
fn Books.change<E>(edit self, user_id: Str, make_edit: fn(edit State, edit Tx) fails E) {
  @now += 1h
  var tx = saved_state.fake_tx(user_id, @now, Role.committee.rank())
  before = copy @db
  make_edit(edit @db, edit tx)
  saved_state.run_rules(before, @db, edit tx)
  expect tx.broken_rule is none
}

fn Books.hold_vote(edit self, id: Text, cast: Map<Member, List<Place>>) {
  choices = ["0", "1", "2"].map(place => Choice { id: place, details: Details { title: place } })

  // The outing is so far off that it can still be canceled after any number of steps.
  schedule = Schedule { closes_at: @now + 22 * 24h, leaves_at: @now + 1_000_000 * 24h }
  @change("clerk", (db, _) => db.votes.insert(id, Vote { choices, schedule, status: :open }))
  for member, places in cast {
    user = backend.fake_user("{member}")
    if places.is_empty() {
      @change(user.id, (db, tx) => ballots.vote_for_none(edit db, edit tx, id))
    }

    for place in places {
      @change(user.id, (db, tx) => ballots.set_tick(user, edit db, edit tx, "{place}", id, true))
    }
  }

  @now = schedule.closes_at
  @change("clerk", (db, tx) => settling.close(edit db, tx, id))
}

test "every winner, balance and statement is the model's" (steps: [Step]) {
  var books = Books {}, model = Model {}
  for step in steps {
    match step {
      :vote(listed) => {
        (id, cast) = ("{model.payments.size}", Map.of(listed, it => it))
        books.hold_vote(id, cast)
        expect books.db.vote(id).status.winner() == model.hold_vote(cast).map(place => "{place}")
        for member, _ in cast { model.statements[member].push(model.held[member]) }
      }
      :cancel(number) => if model.cancel(number % 8) {
        books.change("clerk", (db, tx) => settling.cancel(edit db, tx, "{number % 8}"))
      }
      :set_clock(days) => books.now += 24h * Int(days)
    }

    for member, held in model.held {
      user = backend.fake_user("{member}")
      (balance, statement) = (credits.balance(user, books.db), credits.statement(user, books.db))
      expect balance.held == held and statement.map(it => it.balance) == model.statements[member]
      expect balance.earned == statement.sum(it => it.gained)
      expect balance.spent == statement.sum(it => it.paid - it.returned)
    }
  }
}
