// The rules that every change has to follow, whichever mutation or job makes it. A change that
// breaks one saves nothing. Each subject's rules are in a file that ends in _rules.
//
// Every rule is checked as the server runs. One that's given to `keeps_rule` and `proved require`
// is also proved for every mutation and job, including any that's added later.
//
// In those files, `was` is a row before the change and `changed` is that row after it. Either is
// none if there's no such row. `now` is always the time.
part of state

pub State is saved_state.Stored {
  keeps_members = true
  keeps_jobs = true
  staff_role = Role.committee.rank()  // The lowest rank for an export that takes `Staff`.

  // These say who may change what, and when.
  fn rules(before: State, after: State, edit tx: saved_state.Tx) {
    // A new table won't compile until it's listed here, so give it a rule as you list it.
    State {
      names: _,
      mail_choices: _,
      outings: _,
      ideas: _,
      votes: _,
      ballots: _,
      accounts: _,
      bookings: _,
    } = after

    // Each of these is in the file that has its name.
    member_rules(before, after, edit tx)   // Names and choices of mail.
    outing_rules(before, after, edit tx)   // The list of outings, and ideas for it.
    vote_rules(before, after, edit tx)     // A vote's status, dates and numbers.
    timing_rules(before, after, edit tx)   // The limits of 3, 21 and 7 days.
    ballot_rules(before, after, edit tx)   // Ticks, and what was paid.
    closing_rules(before, after, edit tx)  // The winner, and each supporter's share.
    booking_rules(before, after, edit tx)  // Opening a booking, and its end.
    seat_rules(before, after, edit tx)     // Places, seats and the line.

    // This proves the invariants that only have a guard.
    if not tx.skips_proof {
      proved require if before.is_sound() { after.is_sound() }
      proved require if before.is_sound() and before.books_add_up() { after.books_add_up() }
      proved require if before.has_room_for_all() { after.has_room_for_all() }
    }
  }

  // These say how the rows agree with one another. A release also tests them on the saved rows.
  fn invariants(before: State, after: State, edit checks: saved_state.Checks) {
    // A function only leaves its helpers' `proved require`s for each change to prove if it has one
    // of its own. So this one can't go in `vote_invariants`.
    is_only_one = has_one_open_at_most(before, after)
    kept_only_one = checks.keeps_rule("only one vote is open at a time", is_only_one)
    proved require kept_only_one

    vote_invariants(before, after, edit checks)
    ballot_invariants(before, after, edit checks)
    credit_invariants(before, after, edit checks)
    seat_invariants(before, after, edit checks)
  }
}

fn is_committee(tx: saved_state.Tx) -> Bool { tx.role >= Role.committee.rank() }
