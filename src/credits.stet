// A member's own credits.
import fields
import server/backend { User }
import ./access
import ./state { Ballot, State, Vote }

pub data Balance { earned: Int, spent: Int, held: Int }

export query balance(user: User, db: State) -> Balance {
  account = access.own_credit_account(db, user)
  Balance { earned: account.earned, spent: account.spent, held: account.held }
}

// A closing or a cancellation, and the balance that it left. `title` is the winner's, or "".
pub data Entry {
  id: Text,
  at: Moment,
  title: Text,
  gained: Int = 0,
  paid: Int = 0,
  returned: Int = 0,
  balance: Int = 0,
}

pub Entry is fields.Fields

// Gives everything that has changed the member's balance, oldest first.
export query statement(user: User, db: State) -> List<Entry> {
  votes = db.votes.all().to_list()
  in_order(votes.map(((id, vote)) => entries_for(id, vote, access.own_ballot(db, user, id))))
}

data Numbered { number: Int, entry: Entry }

// Puts each vote's entries into one list, and works out the balance after each.
fn in_order(by_vote: [List<Numbered>]) -> List<Entry> {
  // An outing may be canceled after later votes have closed. The time only decides between the
  // oldest entries, which have no numbers.
  sorted = by_vote.flat_map(it => it).sorted_by(it => (it.number, it.entry.at))
  var entries = sorted.map(it => it.entry)
  var held = 0
  for edit entry in entries {
    held += entry.gained - entry.paid + entry.returned
    entry.balance = held
  }

  entries
}

fn entries_for(id: Str, vote: Vote, own_ballot: Ballot?) -> List<Numbered> {
  ballot = own_ballot else return []
  if not vote.status.is_counted() { return [] }

  title = Text(vote.winning_choice()?.details.title else "")
  closing = Entry {
    id,
    at: vote.schedule.closes_at,
    title,
    gained: ballot.earned,
    paid: ballot.paid,
  }

  var entries: List<Numbered> = [Numbered { number: vote.closing_number, entry: closing }]
  if vote.status is :canceled(_, at) and ballot.returned > 0 {
    refund = Entry { id: "{id}-canceled", at, title, returned: ballot.returned }
    entries.push(Numbered { number: vote.cancellation_number, entry: refund })
  }

  entries
}
