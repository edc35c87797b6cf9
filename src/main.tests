import test_tabs { css, open_tab }
import server/scenarios
import ./kit {
  balance, close_vote, hold_vote, joined, open_vote, play, sign_in_by_form, signed_in, tick,
  winning_title,
}

test "a visitor is told how it works and how to get in, and nothing more"
    with scenarios, test_tabs {
  play(() => {
    _ = open_vote(signed_in("admin"))
    tab = open_tab(each("/", "/results", "/committee"))
    expect tab.count(css(".steps li")) == 3 and tab.is_visible("Sign in")
    expect tab.is_visible("New here? Ask someone on the committee to invite you.")
    expect not tab.screen().contains("Garden")
  })
}

test "the README's example runs as shown, and leaves the balances that it gives"
    with scenarios, test_tabs {
  play(() => {
    tab = open_tab("/")
    sign_in_by_form(tab, "admin", "a-password")
    for link in ["Committee", "Outings"] { tab.click(link) }
    for title in ["Garden", "Museum"] {
      tab.click("Add an outing")
      tab.type("Name", title)
      tab.click("Save")
    }

    for target in ["Votes", "Garden", "Museum", "Open the vote", "Vote", "Garden"] {
      tab.click(target)
    }

    expect tab.texts(css(".standing p")) == ["Your vote is saved. You've ticked 1 outing."]
    tab.close()

    (admin, ann, bob) = (signed_in("admin"), joined("ann"), joined("bob"))
    vote = admin.send(Server.votes.current()) else panic("it has just opened")
    tick(ann, vote, "Garden")
    tick(bob, vote, "Museum")
    expect winning_title(close_vote(admin, vote)) == "Garden"
    expect [balance(admin).held, balance(ann).held, balance(bob).held] == [0, 0, 100]

    expect winning_title(hold_vote(admin, [copy admin, copy ann], [copy bob])) == "Museum"
    expect [balance(admin).held, balance(ann).held, balance(bob).held] == [100, 100, 0]
  })
}

test "the worked example shows each month's winner and credits" with scenarios, test_tabs {
  play(() => {
    tab = joined("ann").open_tab("/help")
    tab.type("Museum lovers", "4")

    // The 16 gardeners spend their 1,600 each month, until the museum's 400 a month has caught up.
    expect tab.texts(css(".score"))[..5]
      == ["1,600 to 400", "1,600 to 800", "1,600 to 1,200", "1,600 to 1,600", "3,200 to 400"]
    expect tab.texts(css(".year strong"))[..5] == ["Garden", "Garden", "Garden", "Museum", "Garden"]
    expect tab.has_text(css("main [role=status]"), "gets 2 turns in the year.")
  })
}

test "the help page tells members what the committee can't do, what a result gives away, and who gets a seat"
    with scenarios, test_tabs {
  play(() => {
    tab = joined("ann").open_tab("/help")
    for (question, answer) in [
      ("Can the committee see my ticks?", "can give ticks away, most of all when few members vote"),
      ("How long do I have to vote?", "at least 3 days after the vote opens"),
      ("How often can there be a vote?", "until 21 days after the last one did"),
      ("Does paying credits reserve a seat?", "No. Credits only choose the outing"),
      ("How do I get a seat?", "Requests gather for 48 hours"),
      ("Can I add a companion later?", "press “Add a companion”"),
      ("Who comes first in line?", "the most misses when booking opened"),
      ("What's a miss?", "if you asked before the handout"),
      ("What if the outing is canceled?", "From 7 days after it leaves, an outing is final."),
    ] {
      tab.click(question)
      expect tab.has_text(css("details[open] p"), answer)
    }
  })
}
