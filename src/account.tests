import test_tabs { css, open_tab }
import server/scenarios { anonymous, checkpoint, wait }
import ./kit { joined, play, sign_in_by_form }

test "signing in takes the right password, which its owner can change" with scenarios, test_tabs {
  play(() => {
    (_, tab) = (joined("ann"), open_tab("/"))
    sign_in_by_form(tab, "ann", "a-wrong-one")
    expect tab.is_visible("Those details don't match an account.")
    sign_in_by_form(tab, "ann", "a-password")
    tab.visit("/account")
    tab.type("Current password", "a-password")
    tab.type("New password", "another-password")
    tab.click("Change password")
    expect tab.is_visible("Your password has been changed.")
  })
}

// This spells out the call, since no screen makes it.
test "a call to join is refused, and sends no mail" with scenarios {
  code = each("", `, "code": null`, `, "code": ""`, `, "code": "k7qm-2x9d-ht4b"`)
  play(() => {
    since = checkpoint()
    body: Text = `{"name": "Ann", "email": "ann@example.com", "password": "a-password"` + code + "}"
    reply = anonymous().post("/_calls/account/join", body)
    expect reply.status() == 403 and reply.text_at("message") == "You need an invitation to join."
    wait(1m)
    expect since.outgoing_calls("MAIL").is_empty()
    expect anonymous().send(Server.account.sign_in("ann@example.com", "a-password")) fails _
  })
}

test "a member corrects their name" with scenarios, test_tabs {
  play(() => {
    tab = joined("ann").open_tab("/account")
    tab.type("Your name", "Ann Okafor")
    tab.click("Save name")
    expect tab.has_text(css(".account-link"), "Ann Okafor")
  })
}

test "a member who skips a month or two is still signed in" with scenarios {
  play(() => {
    ann = joined("ann")
    wait(95 * 24h)
    expect ann.send(Server.account.my_name()) == "ann"
  })
}

test "a member is signed out after 100 days away, or a year in all" with scenarios {
  play(() => {
    (ann, bob) = (joined("ann"), joined("bob"))
    for _ in 0..2 {
      wait(51 * 24h)
      expect ann.send(Server.account.my_name()) == "ann"
    }

    expect bob.send(Server.account.my_name()) fails e and e.kind is :signed_out
    for _ in 0..3 {
      wait(87 * 24h)
      expect ann.send(Server.account.my_name()) == "ann"
    }

    wait(3 * 24h)
    expect ann.send(Server.account.my_name()) fails e and e.kind is :signed_out
  })
}
