// Who may see what. Ballots and credit accounts are private rows, and this is the only way for a
// query to look inside one, so no role gives a view of anyone else's. What's only for the committee
// takes `Staff`.
import server/backend { User }
import server/private_rows { Private }
import ./state { Ballot, CreditAccount, Idea, State }

// Returns none if the row is someone else's.
pub fn own<T>(user: User, stored: Private<T>) -> read T? {
  from stored

  claim (result is not none) == (stored.owner == user.id)

  stored.read(private_rows.read_as(user.id))
}

// Returns none if the user hasn't taken part in that vote.
pub fn own_ballot(db: State, user: User, vote_id: Str) -> Ballot? {
  stored = try db.ballots.get((vote_id, user.id))
  own(user, stored) else panic("a ballot is saved under its owner's id")
}

pub fn own_credit_account(db: State, user: User) -> CreditAccount {
  stored = db.accounts.get(user.id) else return CreditAccount {}
  own(user, stored) else panic("a credit account is saved under its owner's id")
}

// Returns the ideas that the user has suggested, oldest first, with their ids.
pub fn own_ideas(db: State, user: User) -> List<(Text, Idea)> {
  db.ideas.all_with_key(it => it.author, user.id).to_list()
}
