// What the server saves. rules.stet says how it may change. Rows are held in memory, and each
// change is synced to a log on disk before the reply is sent.
part ballot_rules
part booking_rules
part closing_rules
part credit_rules
part member_rules
part misses
part outing_rules
part rules
part seat_rules
part timing_rules
part vote_rules

import calls
import unicode
import server/members
import server/private_rows { Private }
import server/saved_state
import server/store
import ../share/count { Credits, grant }
import ../share/outing { Details, Title }
import ../share/vote { Choice, Schedule, ShownVote, Status }
import ./roles { Role }
import ./seating { Booking, Place }

// A form shows the message that follows each `where`.
pub type UserName = Text
  where not it.is_blank() and it.char_count() <= 100, "Enter a name of up to 100 characters."

pub data Outing { details: Details }

pub type Answer = waiting | listed | declined

// An outing that a member has suggested.
pub data Idea { author_id: Text, title: Title, answer: Answer = :waiting }

pub data IdeaIndexes { author: store.Index<Text> }

pub IdeaIndexes is store.Indexes<Text, Idea> {
  fn add_keys(edit self, _id: Text, idea: Idea) { @author.add(idea.author_id) }
}

// The numbers put all closings and cancellations in the order that they happened, which their
// times don't if the clock has been put back. Each is 0 until then, or if a release that had no
// numbers saved it.
pub data Vote {
  choices: List<Choice>,
  schedule: Schedule,
  status: Status,
  closing_number: Int = 0,
  cancellation_number: Int = 0,
}

pub fn Vote.offers(self, outing_id: Str) -> Bool { @choices.any(choice => choice.id == outing_id) }

pub fn Vote.shown(self, id: Str) -> ShownVote {
  ShownVote { id, choices: @choices, schedule: @schedule, status: @status }
}

pub fn Vote.winning_choice(self) -> Choice? { @status.winner_among(@choices) }

// The job that closes a vote can run late, so this goes by the time as well as the status.
pub fn Vote.takes_ticks(self, now: Moment) -> Bool {
  @status is :open and now < @schedule.closes_at
}

pub fn Vote.check_open(self, now: Moment) {
  claim succeeds == (@status is :open and now < @schedule.closes_at)

  if @status is :called_off {
    fail calls.invalid("The committee has called off this vote.")
  }

  if not @takes_ticks(now) { fail calls.invalid("Voting has closed.") }
}

// Returns whether it chose an outing that's still to leave. Only then can a booking change.
pub fn Vote.is_to_leave(self, now: Moment) -> Bool {
  @status is :chosen(_) and now < @schedule.leaves_at
}

pub data VoteIndexes { status: store.Index<Text>, closes: store.Due }

const open_key = "open"

pub VoteIndexes is store.Indexes<Text, Vote> {
  fn add_keys(edit self, _id: Text, vote: Vote) {
    if vote.status is not :open { return }
    @status.add(open_key)
    @closes.add(vote.schedule.closes_at)
  }
}

// The vote's id and the member's, so that one vote's ballots are next to each other.
pub type BallotKey = (Text, Text)

// One member's part in one vote. `earned` and `paid` are 0 until it's counted, and `returned` is 0
// unless the outing is canceled.
pub data Ballot { ticks: List<Text>, earned: Credits = 0, paid: Credits = 0, returned: Credits = 0 }

// What a member's ballots add up to. What was returned doesn't count as spent.
pub data CreditAccount { earned: Credits = 0, spent: Credits = 0, held: Credits = 0 }
  where earned == spent + held

pub data BookingIndexes { handout: store.Due }

pub BookingIndexes is store.Indexes<Text, Booking> {
  fn add_keys(edit self, _id: Text, booking: Booking) {
    if booking.is_gathering { @handout.add(booking.handout_at) }
  }
}

pub type State {
  // By user id. Show these to others, and not email addresses.
  pub names: store.Table<Text, UserName> = store.Table(),

  // By user id, for those who have said whether they want to hear of votes by email.
  pub mail_choices: store.Table<Text, Bool> = store.Table(),

  // What the committee can put on a ballot, by id.
  pub outings: store.Table<Text, Outing> = store.Table(),
  pub ideas: store.Table<Text, Idea, store.InMemory, IdeaIndexes> = store.Table(),

  // By id, which puts them in the order that they opened.
  pub votes: store.Table<Text, Vote, store.InMemory, VoteIndexes> = store.Table(),

  // Each belongs to its voter.
  pub ballots: store.Table<BallotKey, Private<Ballot>> = store.Table(),

  // Each member's credits. There's no row until their first vote has been counted. What they sign
  // in with isn't here, but among the store's members.
  pub accounts: store.Table<Text, Private<CreditAccount>> = store.Table(),

  // By the id of the vote that chose the outing. There's none until booking opens.
  pub bookings: store.Table<Text, Booking, store.InMemory, BookingIndexes> = store.Table(),
}

pub State is store.Tables

pub const database = saved_state.Database<State>.new()

// Users sign in with an email address that they've shown is theirs. Their session is in a cookie.
pub const store_options: saved_state.Options = saved_state.Options {
  members: members.Options {
    token_transport: :cookie,
    names: :confirmed_emails,
    // Members come once a month, so the usual 30 days would ask for a password at most visits.
    lifetime: 365 * 24h,
    idle_timeout: 100 * 24h,
    // So that an admin who leaves can be removed by another.
    top_role: Role.admin.rank(),
  },
}

pub fn State.wants_mail(self, member_id: Str) -> Bool { @mail_choices.get(member_id) else true }

pub fn State.vote(self, id: Str) -> Vote {
  @votes.get(id) else fail calls.not_found("There's no such vote.")
}

pub fn State.open_vote_id(self) -> Text? {
  @votes.all_with_key(it => it.status, open_key).keys().first()
}

// Returns the number for the next closing or cancellation. Neither is ever undone, so this only
// grows.
pub fn State.next_number(self) -> Int {
  ids = @votes.keys_in(:all)
  closings: Int = ids.count(id => @votes.get(id)?.status.is_counted() == true)
  closings + ids.count(id => @votes.get(id)?.status is some(:canceled(_, _))) + 1
}

// Returns when a vote was last counted, leaving out any that a fast clock dated after `now`. The
// numbers say which was last, so that such a date doesn't start to count when its day comes. The
// rules and the code that they judge both call this, so it has claims of its own.
pub fn State.last_closing(self, now: Moment) -> Moment? {
  spec closed =
    @votes.all().values().filter(it => it.status.is_counted() and it.schedule.closes_at <= now)
  claim (result is none) == closed.is_empty()
  claim if result is some(at) {
    any last in closed {
      last.schedule.closes_at == at and every other in closed {
        other.closing_number < last.closing_number
          or (other.closing_number == last.closing_number and other.schedule.closes_at <= at)
      }
    }
  }

  past = @votes.all().values().filter(it => it.status.is_counted() and it.schedule.closes_at <= now)
  past.max_by(it => (it.closing_number, it.schedule.closes_at))?.schedule.closes_at
}

// Returns the day that each outing last took place, or is going to, by its id.
pub fn State.last_turns(self) -> Map<Text, Moment> {
  var turns = Map<Text, Moment>()
  for vote in @votes.all().values() {
    :chosen(winner) = vote.status else continue

    // An earlier vote's outing may have been put off past a later one's.
    day = vote.schedule.leaves_at
    turns[winner] = max(day, turns.get(winner) else day)
  }

  turns
}

// Looks inside anyone's row. A claim in main.stet lists the few functions that may get here.
pub fn unsealed<T>(stored: Private<T>) -> read T {
  from stored

  claim never panics

  stored.read(private_rows.read_as(stored.owner)) else panic("its owner can read it")
}
