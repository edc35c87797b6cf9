// A CreditAccount's `where` panics rather than let credits go missing or a balance go negative.
// That alone could leave a vote that can never be counted, or an outing that can never be refunded.
// These prove that it doesn't come to that, from any rows that the rules allow. Nothing calls them.
//
// They let off only a total that overflows an Int, and the store's own checks on its keys and size.
// The prover follows a call from here only if it's `inline`.
part of settling

pub fn can_always_close(edit db: State, tx: Tx, vote_id: Text) -> Bool {
  proved require db.is_sound() and db.votes.row(vote_id)?.status is some(:open)
  claim result
  claim terminates
  claim never panics except [
    with_grant,
    prelude.Slice.sum,
    store.panic_key_has_wrong_type,
    store.panic_too_many_rows,
  ]

  close(edit db, tx, vote_id)
  true
}

pub fn can_always_cancel(edit db: State, tx: Tx, vote_id: Text) -> Bool {
  proved require db.is_sound() and db.books_add_up()
  proved require db.votes.row(vote_id)?.status is some(:chosen(_))
  claim result
  claim terminates
  claim never panics except [store.panic_key_has_wrong_type, store.panic_too_many_rows]

  cancel(edit db, tx, vote_id)
  true
}
