// What members are told about ticking, and that the count bears it out.
import test_tabs { css }
import server/scenarios { anonymous }
import ./kit { balance, close_vote, joined, open_vote, play, signed_in, tick, winning_title }

test "a minority gets its turns only if it doesn't tick the majority's favorite too"
    with scenarios {
  set_time_limit(2m)
  ticks_both = each(false, true)
  play(() => {
    admin = signed_in("admin")
    members = ["ann", "bob", "cy", "dee", "eve"].map(name => joined(name))
    for number in 1..=10 {
      vote = open_vote(admin)
      for member in members[..if ticks_both { 5 } else { 3 }] { tick(member, vote, "Garden") }
      for member in members[3..] { tick(member, vote, "Museum") }

      is_their_turn = not ticks_both and number is 2 | 4 | 7 | 9
      expect winning_title(close_vote(admin, vote))
        == if is_their_turn { "Museum" } else { "Garden" }
    }

    if ticks_both { expect members.all(it => balance(it).held == 0) }
  })
}

const how_to_save_up = "To save up for a favorite, tick only that."

test "the help says what ticking more outings can cost, and how to save up"
    with scenarios, test_tabs {
  play(() => {
    tab = joined("ann").open_tab("/help")
    tab.click("Does ticking more outings weaken my vote?")
    answer = copy tab.texts(css("details[open] p"))[0]
    expect answer.starts_with(
      "In this vote, all of your credits stand behind each outing that you tick."
    )
    expect answer.contains("you pay if any outing that you ticked wins")
    expect answer.contains(how_to_save_up)
  })
}

test "the words above the ballot say when I pay, and how to save up" with scenarios, test_tabs {
  play(() => {
    _ = open_vote(signed_in("admin"))
    tab = joined("ann").open_tab("/")
    expect tab.has_text(css("hgroup p"), "You pay credits if one of your ticks wins.")
    expect tab.has_text(css("hgroup p"), how_to_save_up)
  })
}

test "every screen that tells me what to tick also says how to save up" with scenarios, test_tabs {
  play(() => {
    if each(false, true) { _ = open_vote(signed_in("admin")) }
    reader = if each(false, true) { joined("ann") } else { anonymous() }
    misleading = ["/", "/results", "/credits", "/help", "/ideas", "/account"].filter(address => {
      words = reader.open_tab(address).screen()
      words.contains("Tick ") and not words.contains(how_to_save_up)
    })

    expect misleading == []
  })
}
