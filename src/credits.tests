import test_tabs { css }
import server/backend
import server/private_rows { Private }
import server/scenarios { move_clock, wait }
import ../share/vote { Schedule }
import ./kit {
  call_off, cancel_outing, days_from_now, hold_vote, joined, open_vote, play, reschedule, shown,
  signed_in, tick,
}

test "a newcomer has no credits, and is told how to gain some" with scenarios, test_tabs {
  play(() => {
    tab = joined("ann").open_tab("/")
    expect tab.texts(css(".purse strong")) == ["0", "100"] and tab.count(css(".coin")) == 1
    tab.click("See where they came from")
    expect tab.texts(css(".sum dd")) == ["0", "0", "0"]
    expect tab.has_text(css(".empty"), "You'll gain 100 credits")
  })
}

test "the statement, the chart and the purse all follow a member's credits"
    with scenarios, test_tabs {
  play(() => {
    (admin, ann, bob, cy) = (signed_in("admin"), joined("ann"), joined("bob"), joined("cy"))
    _ = hold_vote(admin, [copy bob, copy cy], [copy ann])
    museum = hold_vote(admin, [copy bob, copy cy], [copy ann]).id
    reschedule(admin, museum, leaves_at: days_from_now(30))

    // Ann has 100 and Bob has 200, and they split a cost of 200.
    _ = hold_vote(admin, [copy ann, copy bob], [])
    wait(24h)
    cancel_outing(admin, shown(admin, museum))

    // Ann has 300 and Bob has 200, and they split a cost of 300.
    _ = hold_vote(admin, [copy cy], [copy ann, copy bob])

    // Neither a vote that was called off nor one that's still open is in the statement.
    mistake = open_vote(admin)
    tick(ann, mistake, "Garden")
    call_off(admin, mistake)
    tick(ann, open_vote(admin), "Garden")

    tab = ann.open_tab("/")
    expect tab.texts(css(".purse strong")) == ["150", "250"]
    expect tab.count(css(".coin")) == 3
    expect tab.attribute(css(".coin:nth-child(2)"), "style")?.contains("50%") == true

    tab.click("Credits")
    expect tab.texts(css(".sum dd")) == ["400", "250", "150"]
    expect tab.texts(css(".statement tbody td")).chunks(6).map(row => row.join("|")) == [
      "Museum won|May 14, 2027|+100|−150||150",
      "Museum was canceled|Apr 22, 2027|||+200|200",
      "Garden won|Apr 21, 2027|+100|−100||0",
      "Museum won|Mar 30, 2027|+100|−200||0",
      "Garden won|Mar 8, 2027|+100|||100",
    ]

    expect tab.texts(css(".bar")) == ["100", "0", "0", "200", "150"]
    expect tab.texts(css(".chart .label")) == ["Mar 8", "Mar 30", "Apr 21", "Apr 22", "May 14"]
    expect tab.attribute(css(".column:last-child .bar"), "style")?.contains("75%") == true
  })
}

test "a statement keeps its order when the server's clock is put back" with scenarios {
  play(() => {
    (admin, ann, bob) = (signed_in("admin"), joined("ann"), joined("bob"))
    move_clock(48 * 24h)
    _ = hold_vote(admin, [copy bob], [copy ann])
    move_clock(-48 * 24h)
    _ = hold_vote(admin, [copy bob], [copy ann])
    expect ann.send(Server.credits.statement()).map(it => it.balance) == [100, 0]
  })
}

test "entries that were saved with no numbers come first, in the order of their times" {
  var db = State {}
  for (id, hours, closing_number) in [("a", 3, 0), ("b", 2, 0), ("c", 1, 3)] {
    at = Moment.epoch() + 1h * hours
    schedule = Schedule { closes_at: at, leaves_at: at + 24h }
    db.votes.insert(id, Vote { choices: [], schedule, status: :no_winner, closing_number })
    db.ballots.insert((id, "ann"), Private("ann", Ballot { ticks: [], earned: 100 }))
  }

  expect statement(backend.fake_user("ann"), db).map(it => it.id).join("") == "bac"
}
