// Who may change a member's name, or their choice of mail.
part of state

fn member_rules(before: State, after: State, edit tx: saved_state.Tx) {
  own_name =
    is_committee(tx) or after.names.all_changes(before.names, (id, _, _) => id == tx.user_id)
  kept_names = tx.keeps_rule("only the committee sets someone else's name", own_name)
  proved require kept_names

  // Otherwise one person's invitation or account could become another's.
  is_same_person = after.names.all_changes(before.names, (id, was, changed) => {
    (some(earlier), some(later)) = (was, changed) else return true
    id == tx.user_id or unicode.name_key(earlier) == unicode.name_key(later)
  })

  tx.guard_rule("only I change my name to another", is_same_person)

  own_mail = after.mail_choices.all_changes(before.mail_choices, (id, _, _) => id == tx.user_id)
  kept_mail = tx.keeps_rule("only I choose whether I get email", own_mail)
  proved require kept_mail
}
