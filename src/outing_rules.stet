// Who may change the list of outings, and the ideas for it that members suggest.
part of state

fn outing_rules(before: State, after: State, edit tx: saved_state.Tx) {
  may_list = is_committee(tx) or after.outings.all_changes(before.outings, (_, _, _) => false)
  kept_outings = tx.keeps_rule("only the committee changes the list of outings", may_list)
  proved require kept_outings

  own_ideas = after.ideas.all_changes(before.ideas, (_, was, changed) => {
    is_suggested(was, changed, tx.user_id) or (is_committee(tx) and is_answered(was, changed))
  })

  kept_ideas =
    tx.keeps_rule("an idea is its author's, and only the committee answers it", own_ideas)
  proved require kept_ideas
}

fn is_suggested(was: Idea?, changed: Idea?, user_id: Str) -> Bool {
  was is none and changed is some(idea) and idea.author_id == user_id and idea.answer is :waiting
}

fn is_answered(was: Idea?, changed: Idea?) -> Bool {
  was is some(idea)
    and changed is some(answered)
    and answered == Idea { ..idea, answer: answered.answer }
}
