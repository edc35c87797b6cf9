// A member's own ballot in the vote that's open.
import calls
import server/backend { Tx, User }
import server/private_rows { Private }
import ../share/vote { ShownVote }
import ./access
import ./state { Ballot, State, Vote, are_among }

// `ticks` is none until the member has voted, and empty if they'd enjoy none of the outings.
pub data OwnBallot { vote: ShownVote, ticks: List<Text>? }

export query current(user: User, db: State) -> OwnBallot? {
  id = try db.open_vote_id()
  OwnBallot { vote: db.vote(id).shown(id), ticks: access.own_ballot(db, user, id)?.ticks }
}

// Each tick is saved by itself, so a screen that's out of date can't undo the others.
export mutation set_tick(
  user: User,
  edit db: State,
  edit tx: Tx,
  outing_id: Text,
  vote_id: Text,
  is_ticked: Bool,
) {
  vote = db.vote(vote_id)
  vote.check_open(tx.now)

  var ballot = access.own_ballot(db, user, vote_id) else Ballot { ticks: [] }
  ballot.ticks = with_tick(ballot.ticks, vote, outing_id, is_ticked)
  db.ballots.put((vote_id, user.id), Private(user.id, ballot))
}

fn with_tick(ticks: [Text], vote: Vote, outing_id: Text, is_ticked: Bool) -> List<Text> {
  claim succeeds == vote.offers(outing_id)
  claim if succeeds {
    every id: Text {
      result.has(id) == if id == outing_id { is_ticked } else { ticks.has(id) }
    }
  }

  claim if succeeds and are_among(ticks, vote.choices) { are_among(result, vote.choices) }

  if not vote.offers(outing_id) { fail calls.invalid("That outing isn't on this ballot.") }
  var changed = ticks.filter(id => id != outing_id)
  if is_ticked { changed.push(outing_id) }
  changed
}

// Someone who'd enjoy none of the outings still counts as a voter, and gains credits. If they've
// ticked something on another device meanwhile, that stays.
export mutation vote_for_none(edit db: State, edit tx: Tx, vote_id: Text) {
  db.vote(vote_id).check_open(tx.now)
  if db.ballots.has((vote_id, tx.user_id)) { return }
  db.ballots.insert((vote_id, tx.user_id), Private(tx.user_id, Ballot { ticks: [] }))
}
