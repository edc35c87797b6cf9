// The rules that every change has to follow, whichever mutation or job makes it. A change that
// breaks one saves nothing. Those with a `proved require` are also proved for every mutation and
// job, including any that's added later.
part of state

pub State is saved_state.Stored {
  keeps_members = true
  keeps_jobs = true
  staff_role = Role.committee.rank()  // The lowest rank for an export that takes `Staff`.

  // These say who may change what, and when.
  fn rules(before: State, after: State, edit tx: saved_state.Tx) {
    // A new table won't compile until it's listed here.
    State { names, outings, votes, ballots } = after
    is_committee = tx.role >= Role.committee.rank()

    only_own_name = names.all_changes(before.names, (member_id, _, _) => member_id == tx.user_id)
    tx.guard_rule("only the committee sets someone else's name", only_own_name or is_committee)

    same_outings = outings.all_changes(before.outings, (_, _, _) => false)
    tx.guard_rule("only the committee changes the list of outings", same_outings or is_committee)

    same_votes = votes.all_changes(before.votes, (_, _, _) => false)
    tx.guard_rule("only the committee runs a vote", same_votes or is_committee)

    is_final = votes.all_changes(before.votes, (_, was, now) => may_follow(was, now))
    kept_final = tx.keeps_rule("a ballot's outings and its result are final", is_final)
    proved require kept_final

    only_own_ticks = ballots.all_changes(before.ballots, ((vote_id, member_id), was, now) => {
      ballot = now else return false
      is_voting = member_id == tx.user_id and before.is_open_at(vote_id, tx.now)
      has_same_ticks = was is some(earlier) and unsealed(earlier).ticks == unsealed(ballot).ticks
      if is_voting {
        ballot.owner == member_id
      } else {
        has_same_ticks and was?.owner == ballot.owner
      }
    })

    kept_own_ticks =
      tx.keeps_rule("only I change my ticks, and only while voting is open", only_own_ticks)
    proved require kept_own_ticks
  }

  // These say how the rows agree with one another. A release also tests them on the saved rows.
  fn invariants(before: State, after: State, edit checks: saved_state.Checks) {
    State { votes, .. } = after

    is_only_one = votes.all_new_values(
      before.votes,
      vote => vote.status is :open,
      is_open => not is_open or votes.count_by(it => it.status, open_key) <= 1,
    )
    checks.guard_rule("only one vote is open at a time", is_only_one)
  }
}

fn State.is_open_at(self, vote_id: Str, now: Moment) -> Bool {
  @votes.get(vote_id) is some(vote) and vote.status is :open and now < vote.schedule.closes_at
}

// Returns whether a vote may go from `was` to `now`. It's none before it opens.
fn may_follow(was: Vote?, now: Vote?) -> Bool {
  later = now else return false
  earlier = was else return later.status is :open
  later.choices == earlier.choices and match (earlier.status, later.status) {
    (:open, :canceled(_, _)) => false
    (:open, _) => true
    (:chosen(winner), :canceled(canceled, _)) => canceled == winner
    else => later.status == earlier.status
  }
}
