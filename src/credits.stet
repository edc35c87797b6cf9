// A member's own credits.
import server/backend { User }
import ./access
import ./state { State }

pub data Balance { earned: Int, spent: Int, held: Int }

export query balance(user: User, db: State) -> Balance {
  account = access.own_account(db, user)
  Balance { earned: account.earned, spent: account.spent, held: account.held }
}
