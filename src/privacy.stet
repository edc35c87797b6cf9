// Proves that the replies which are listed here don't depend on what's in another member's ballot
// or credit account, or on which other members have voted, whatever the caller's role. They're
// those of each query that takes the State, and of ticking, calling off and canceling. Signing in,
// the list of people and the replies to other changes are only tested, in privacy.tests.
//
// The turnout, the winner and the caller's own share are taken as given, and can give ticks away.
//
// Nothing calls this code. Add each new query here, and each mutation that reads either table.
import calls { Seen }
import server/backend { Now, Staff, Tx, User }
import server/private_rows { Private }
import ../share/vote { ShownVote }
import ./account
import ./announcements
import ./ballots
import ./bookings
import ./credits
import ./ideas
import ./outings
import ./results
import ./state { Ballot, CreditAccount, State }
import ./votes

// Any other ballot and credit account, for a member who took part in a vote. They're saved for
// `stand_in_id`, who is either that member or one who didn't take part.
pub data Secret {
  member_id: Text,
  stand_in_id: Text,
  vote_id: Text,
  ballot: Ballot,
  account: CreditAccount,
}

// Every query that takes the State, apart from booking's. `id` stands for any argument.
pub type Query =
  | ballot
  | balance
  | statement
  | results
  | news
  | open_vote
  | vote
  | turnout
  | earliest_deadline
  | final_ids
  | name
  | mail
  | own_ideas
  | waiting_ideas
  | outings
  | outing

pub fn no_query_tells(
  db: State,
  secret: Secret,
  user: User,
  staff: Staff,
  query: Query,
  id: Text,
  now: Now,
) -> ProofOnly<Bool> fails nothing {
  claim result

  other = with_secret(db, secret, user.id)

  // Each vote's turnout is the same in both.
  prove every vote_id: Str {
    other.ballots.count_in(:under(vote_id)) == db.ballots.count_in(:under(vote_id))
  }

  match query {
    :ballot => reply_alike(db, other, rows => ballots.current(user, rows))
    :balance => reply_alike(db, other, rows => credits.balance(user, rows))
    :statement => reply_alike(db, other, rows => credits.statement(user, rows))
    :results => reply_alike(db, other, rows => results.list(user, rows))
    :news => reply_alike(db, other, rows => results.news(user, rows, now))
    :open_vote => reply_alike(db, other, rows => votes.current(user, rows))
    :vote => reply_alike(db, other, rows => votes.one(user, rows, id))
    :turnout => reply_alike(db, other, rows => votes.turnout(user, rows, id))
    :earliest_deadline => reply_alike(db, other, rows => votes.earliest_deadline(staff, rows, now))
    :final_ids => reply_alike(db, other, rows => votes.final_ids(staff, rows, now))
    :name => reply_alike(db, other, rows => account.my_name(user, rows))
    :mail => reply_alike(db, other, rows => announcements.is_wanted(user, rows))
    :own_ideas => reply_alike(db, other, rows => ideas.mine(user, rows))
    :waiting_ideas => reply_alike(db, other, rows => ideas.waiting(staff, rows))
    :outings => reply_alike(db, other, rows => outings.list(staff, rows))
    :outing => reply_alike(db, other, rows => outings.details_of(staff, rows, id))
  }
}

// With no `tick`, this is "None of these for me".
pub fn no_tick_tells(
  db: State,
  secret: Secret,
  user: User,
  tx: Tx,
  vote_id: Text,
  tick: (Text, Bool)?,
) -> ProofOnly<Bool> fails nothing {
  claim result

  end_alike(db, with_secret(db, secret, user.id), tx, (rows, own_tx) => match tick {
    some((id, is_ticked)) => ballots.set_tick(user, edit rows, edit own_tx, id, vote_id, is_ticked)
    none => ballots.vote_for_none(edit rows, edit own_tx, vote_id)
  })
}

pub type Ending = call_off | cancel

pub fn no_ending_tells(
  db: State,
  secret: Secret,
  staff: Staff,
  tx: Tx,
  ending: Ending,
  seen: Seen<ShownVote>,
) -> ProofOnly<Bool> fails nothing {
  claim result

  end_alike(db, with_secret(db, secret, staff.id), tx, (rows, own_tx) => match ending {
    :call_off => votes.call_off(staff, edit rows, edit own_tx, seen)
    :cancel => votes.cancel_outing(staff, edit rows, edit own_tx, seen)
  })
}

pub type BookingQuery = standing | my_misses | roster | openable_ids

// Booking shows the same with any ballots and credit accounts at all, including the caller's own.
pub fn booking_ignores_votes(
  db: State,
  elsewhere: State,
  user: User,
  staff: Staff,
  query: BookingQuery,
  id: Text,
  now: Now,
) -> ProofOnly<Bool> fails nothing {
  claim result

  other = with_votes_of(db, elsewhere)
  match query {
    :standing => reply_alike(db, other, rows => bookings.standing(user, rows, now, id))
    :my_misses => reply_alike(db, other, rows => bookings.my_misses(user, rows, now))
    :roster => reply_alike(db, other, rows => bookings.roster(staff, rows, now, id))
    :openable_ids => reply_alike(db, other, rows => bookings.openable_ids(staff, rows, now))
  }
}

fn with_votes_of(db: State, elsewhere: State) -> State {
  var other = copy db
  other.ballots = copy elsewhere.ballots
  other.accounts = copy elsewhere.accounts
  other
}

// Returns the rows with the secret in place of what's saved, unless it's about the caller. It keeps
// the number of ballots, since everyone sees how many have voted.
fn with_secret(db: State, secret: Secret, caller_id: Str) -> State {
  Secret { member_id, stand_in_id, vote_id, .. } = secret
  var other = copy db
  if member_id == caller_id or stand_in_id == caller_id { return other }
  if not db.ballots.has((vote_id, member_id)) { return other }
  if stand_in_id != member_id and db.ballots.has((vote_id, stand_in_id)) { return other }

  other.ballots.remove((vote_id, member_id))
  other.accounts.remove(member_id)
  other.ballots.put((vote_id, stand_in_id), Private(stand_in_id, secret.ballot))
  other.accounts.put(stand_in_id, Private(stand_in_id, secret.account))
  other
}

fn reply_alike<T, E>(db: State, other: State, query: fn(State) -> T fails E) -> ProofOnly<Bool> {
  (first, second) = (outcome(() => query(db)), outcome(() => query(other)))
  proof_only(identical(first, second))
}

fn end_alike<T, E>(
  db: State,
  other: State,
  tx: Tx,
  mutation: fn(edit State, edit Tx) -> T fails E,
) -> ProofOnly<Bool> {
  reply_alike(db, other, rows => {
    var own_rows = copy rows, own_tx = copy tx

    // allow(lost-edit): only the reply is compared.
    mutation(edit own_rows, edit own_tx)
  })
}

// A refusal could give a secret away too.
type Outcome<T, E> = replied(T) | refused(E)

fn outcome<T, E>(call: fn() -> T fails E) -> Outcome<T, E> {
  :replied(call() catch refusal { return :refused(refusal) })
}
