// How the committee runs a vote.
import calls { Edit, Seen }
import server/backend { Now, Staff, Tx, User }
import ../share/vote {
  Choice, Schedule, ShownVote, days_until_final, least_days_between_closings, least_days_to_vote,
}
import ./announcements { announce }
import ./bookings
import ./settling
import ./state { State, Vote }

const fewest_choices = 2
const furthest_ahead = 366 * 24h

export query one(_: User, db: State, id: Text) -> ShownVote { db.vote(id).shown(id) }

export query current(_: User, db: State) -> ShownVote? {
  id = try db.open_vote_id()
  db.vote(id).shown(id)
}

// Everyone is shown this. Like the winner and a member's own share, it can give away something of
// other people's ballots.
export query turnout(_: User, db: State, id: Text) -> Int { db.ballots.count_under(id) }

// ## Opening a vote

export mutation open(
  _: Staff,
  edit db: State,
  edit tx: Tx,
  outing_ids: List<Text>,
  schedule: Schedule,
) -> Text {
  if db.open_vote_id() is not none { fail calls.invalid("Another vote is already open.") }
  choices = choices_for(db, outing_ids)
  check_closing_time(schedule.closes_at, tx.now)
  check_leaves_after_closing(schedule)
  check_leaving_time(schedule.leaves_at, tx.now)
  limit = deadline_limit(db, tx.now)
  if schedule.closes_at < limit.earliest { fail calls.invalid(limit.reason, field: "closes_at") }

  id = tx.new_id()
  db.votes.insert(id, Vote { choices, schedule, status: :open })
  announce(db, edit tx, id, :opened)
  log_step(edit tx, "opened", id)
  id
}

// This is for a vote that opens now. It's rounded up, since the form only takes whole minutes.
export query earliest_deadline(_: Staff, db: State, now: Now) -> Moment {
  deadline_limit(db, now).earliest.round_up(1m)
}

data DeadlineLimit { earliest: Moment, reason: Text }

// Returns whichever of the two limits is later, so that meeting its reason is enough.
fn deadline_limit(db: State, now: Moment) -> DeadlineLimit {
  after_opening = now + least_days_to_vote * 24h
  after_closing = db.last_closing(now).map(at => at + least_days_between_closings * 24h)
  if after_closing is some(earliest) and earliest > after_opening {
    reason = "Voting can't close until {least_days_between_closings} days after the last vote did."
    return DeadlineLimit { earliest, reason }
  }

  reason = "Members need at least {least_days_to_vote} days to vote."
  DeadlineLimit { earliest: after_opening, reason }
}

// A tie goes to the outing that's listed first, so those that have waited longest come first.
fn choices_for(db: State, outing_ids: [Text]) -> List<Choice> {
  var choices = List<Choice>()
  for id in Set.of(outing_ids) {
    outing = db.outings.get(id)
      else fail calls.invalid("One of those is no longer on the list.", field: "outing_ids")
    choices.push(Choice { id, details: outing.details })
  }

  if choices.size < fewest_choices {
    fail calls.invalid("Tick at least two outings to vote on.", field: "outing_ids")
  }

  last_turns = db.last_turns()
  choices.sorted_by(choice => (last_turns.get(choice.id) else Moment.epoch(), choice.id[..]))
}

// ## Changing its dates

// Changes an open vote's dates, or moves the outing that a vote chose.
export mutation reschedule(
  _: Staff,
  edit db: State,
  edit tx: Tx,
  id: Text,
  change: Edit<Schedule>,
) -> Schedule {
  vote = db.vote(id)
  schedule = change.over(vote.schedule)
  match vote.status {
    :open | :called_off | :no_winner => change_dates(edit db, id, vote, schedule, tx.now)
    :chosen(_) => move_outing(edit db, edit tx, id, vote, schedule)
    :canceled(_, _) => fail calls.invalid("That outing has been canceled.")
  }

  log_step(edit tx, "set the dates of", id)
  schedule
}

// While a vote is open, both of its dates can change. Nobody is mailed.
fn change_dates(edit db: State, id: Str, vote: Vote, schedule: Schedule, now: Moment) {
  vote.check_open(now)
  check_closing_time(schedule.closes_at, now)
  check_leaves_after_closing(schedule)
  if schedule.closes_at < vote.schedule.closes_at {
    fail calls.invalid(
      "Members were promised that time, so it can be put later, but never earlier.",
      field: "closes_at",
    )
  }

  check_leaving_time(schedule.leaves_at, now)

  // The proof that an outing leaves after its handout needs this.
  if db.bookings.has(id) {
    panic("booking only opens once a vote has chosen its outing")
  }

  db.votes.put(id, Vote { ..vote, schedule })
}

// Once a vote has chosen an outing, only that can be moved, as for bad weather.
fn move_outing(edit db: State, edit tx: Tx, id: Str, vote: Vote, schedule: Schedule) {
  check_not_final(vote, tx.now)
  if schedule.closes_at != vote.schedule.closes_at { fail calls.invalid("Voting has closed.") }
  check_leaving_time(schedule.leaves_at, tx.now)
  if db.bookings.get(id) is some(booking) and schedule.leaves_at <= booking.handout_at {
    fail calls.invalid(
      "The outing has to leave after its seats are handed out.",
      field: "leaves_at",
    )
  }

  db.votes.put(id, Vote { ..vote, schedule })

  // If its day had passed, its booking couldn't change until now.
  bookings.release_disabled_and_hand_out(edit db, edit tx, id)
  if schedule != vote.schedule { announce(db, edit tx, id, :moved) }
}

fn check_closing_time(closes_at: Moment, now: Moment) {
  if closes_at <= now {
    fail calls.invalid("That time has already passed.", field: "closes_at")
  }
}

fn check_leaves_after_closing(schedule: Schedule) {
  if schedule.leaves_at <= schedule.closes_at {
    fail calls.invalid("The outing has to come after voting closes.", field: "leaves_at")
  }
}

fn check_leaving_time(leaves_at: Moment, now: Moment) {
  if leaves_at <= now {
    fail calls.invalid("That time has already passed.", field: "leaves_at")
  }

  if leaves_at > now + furthest_ahead {
    fail calls.invalid("That's over a year away. Please check the year.", field: "leaves_at")
  }
}

// ## Ending it

// The server runs this for each open vote whose time has come. Nothing else closes one.
pub fn close_when_due(edit db: State, edit tx: Tx, id: Str) {
  vote = db.votes.get(id) else return
  if tx.now < vote.schedule.closes_at { return }
  settling.close(edit db, tx, id)
  announce(db, edit tx, id, :closed)
}

// This is for a vote that was opened by mistake. Its ballots are never counted.
export mutation call_off(_: Staff, edit db: State, edit tx: Tx, seen: Seen<ShownVote>) {
  id = seen.value.id
  vote = db.vote(id)
  vote.check_open(tx.now)
  seen.check_unchanged(vote.shown(id))
  db.votes.put(id, Vote { ..vote, status: :called_off })
  log_step(edit tx, "called off", id)
}

// An outing can still be canceled for some days after it leaves, since rain may be recorded late.
// If the server was down, its vote may have closed later still.
fn is_final(vote: Vote, now: Moment) -> Bool {
  Schedule { closes_at, leaves_at } = vote.schedule
  vote.status is :chosen(_) and now >= max(leaves_at, closes_at) + days_until_final * 24h
}

fn check_not_final(vote: Vote, now: Moment) {
  if is_final(vote, now) {
    fail calls.invalid(
      "That outing left at least {days_until_final} days ago, so it's final. It can't be canceled or moved."
    )
  }
}

// Gives the ids of the votes whose outings are final. A query that takes `now` is run every few
// seconds, so this is kept out of the results that every member reads.
export query final_ids(_: Staff, db: State, now: Now) -> List<Text> {
  db.votes.all().to_list().filter(((_, vote)) => is_final(vote, now)).map(((id, _)) => Text(id))
}

export mutation cancel_outing(_: Staff, edit db: State, edit tx: Tx, seen: Seen<ShownVote>) {
  id = seen.value.id
  vote = db.vote(id)
  check_not_final(vote, tx.now)
  match vote.status {
    :chosen(_) => seen.check_unchanged(vote.shown(id))
    :canceled(_, _) => fail calls.invalid("That outing has already been canceled.")
    :open | :called_off | :no_winner => fail calls.invalid("That vote hasn't chosen an outing.")
  }

  settling.cancel(edit db, tx, id)
  announce(db, edit tx, id, :canceled)
  log_step(edit tx, "canceled the outing of", id)
}

// The server doesn't log who calls a mutation, so this is the record of who ran a vote.
fn log_step(edit tx: Tx, step: Literal, vote_id: Str) {
  tx.log_after_commit("member {tx.user_id} {step} vote {vote_id}")
}
