// How each credit account has to agree with its member's ballots.
part of state

fn credit_invariants(before: State, after: State, edit checks: saved_state.Checks) {
  earned_adds_up = after.ballots.totals_match(
    before.ballots,
    key: row => row.owner,
    amount: row => unsealed(row).earned,
    totals: after.accounts,
    totals_before: before.accounts,
    total: row => unsealed(row).earned,
  )
  checks.guard_rule("I've earned just what my votes gave me", earned_adds_up)

  spent_adds_up = after.ballots.totals_match(
    before.ballots,
    key: row => row.owner,
    amount: row => unsealed(row).paid - unsealed(row).returned,
    totals: after.accounts,
    totals_before: before.accounts,
    total: row => unsealed(row).spent,
  )
  checks.guard_rule("I've spent just what I paid and didn't get back", spent_adds_up)
}

// ## For the proofs

// Everyone has earned just what their ballots gave them, and spent just what they paid and didn't
// get back.
pub spec fn State.books_add_up(self) -> Bool {
  every member_id: Text {
    @credit_account(member_id).earned == @earned_on_ballots(member_id)
      and @credit_account(member_id).spent == @spent_on_ballots(member_id)
  }
}

pub proof fn new_books_add_up() { claim State {}.books_add_up() }

pub spec fn State.credit_account(self, member_id: Text) -> CreditAccount {
  if @accounts.row(member_id) is some(row) { unsealed(row) } else { CreditAccount {} }
}

spec fn State.earned_on_ballots(self, member_id: Text) -> Int {
  @ballots.sum(row => if row.owner == member_id { unsealed(row).earned } else { 0 })
}

spec fn State.spent_on_ballots(self, member_id: Text) -> Int {
  @ballots.sum(row => spent_on(row, member_id))
}

spec fn spent_on(row: Private<Ballot>, member_id: Text) -> Int {
  if row.owner == member_id { unsealed(row).paid - unsealed(row).returned } else { 0 }
}

// So a refund can't leave anyone having spent less than nothing.
pub proof fn spent_covers_payment(db: State, key: BallotKey) {
  require db.is_sound(), db.books_add_up()
  claim if db.ballots.row(key) is some(row) {
    unsealed(row).paid - unsealed(row).returned <= db.credit_account(key.1).spent
  }

  prove db.has_sound_ballot(key)
  prove every other, row in db.ballots.contents() { spent_on(row, key.1) >= 0 } by {
    prove db.has_sound_ballot(other)
  }

  total_covers_each(db, key, key.1)
}

proof fn total_covers_each(db: State, key: BallotKey, member_id: Text) {
  require every _, row in db.ballots.contents() { spent_on(row, member_id) >= 0 }
  claim if db.ballots.row(key) is some(row) {
    spent_on(row, member_id) <= db.spent_on_ballots(member_id)
  }
}
