import tasks
import test_tabs { css }
import server/scenarios { TestClient, anonymous, checkpoint, wait }
import ./account
import ./kit { id_of, invited, mailed_code, play, signed_in }
import ./people
import ./reset
import ./roles { Role }

test "an admin invites someone to the committee, demotes them, and disables them"
    with scenarios, test_tabs {
  play(() => {
    (office, since) = (signed_in("admin").open_tab("/committee/outings"), checkpoint())
    office.click("People")
    office.type("Their name", "ann")
    office.type("Their email", "ann@example.com")
    office.type("Their role", "Committee")
    office.click("Invite")
    anonymous().send(Server.reset.set_password(mailed_code("ann", since), "a-password"))

    ann = signed_in("ann")
    expect ann.send(Server.people.list()).size == 2
    office.click("Change ann@example.com")
    office.click("Set role to Member")
    expect ann.send(Server.people.list()) fails e and e.kind is :forbidden
    office.click("Change ann@example.com")
    office.click("Disable their account")
    office.click("Disable it")
    expect office.texts(css("tbody td")) == [
      "Admin", "admin@example.com", "Admin", "", "ann", "ann@example.com", "Member Disabled",
      "Change",
    ]
    expect ann.send(Server.people.list()) fails e and e.kind is :signed_out
  })
}

test "the committee can't give a role, or change their equals or an admin" with scenarios {
  play(() => {
    ((ann, _), _) = (invited("ann", :committee), invited("bob", :committee))
    inviting = Server.people.invite("cy", "cy@example.com", :committee)
    expect ann.send(inviting) fails e and e.kind is :forbidden
    for person in ann.send(Server.people.list()) {
      expect ann.send(Server.people.set_disabled(person.id, true)) fails e and e.kind is :forbidden
    }
  })
}

test "an admin can disable another, even the first, but not themselves" with scenarios {
  play(() => {
    ((ann, ann_id), first) = (invited("ann", :admin), signed_in("admin"))
    ann.send(Server.people.set_disabled(id_of(ann, "admin"), true))
    expect first.send(Server.people.list()) fails e and e.kind is :signed_out
    expect ann.send(Server.people.set_disabled(ann_id, true)) fails e and e.kind is :forbidden
  })
}

// Either would give one person a second vote, or part them from their credits.
test "a member who has joined can't be invited again, or withdrawn" with scenarios {
  play(() => {
    (admin, (ann, ann_id)) = (signed_in("admin"), invited("ann"))
    again = Server.people.invite("Amy", each("ann@example.com", "Ann@Example.com"), :member)
    expect admin.send(again) fails e and e.kind is :invalid
    expect admin.send(Server.people.withdraw(ann_id)) fails e and e.kind is :invalid
    expect admin.send(Server.people.list()).size == 2
    expect ann.send(Server.account.my_name()) == "ann"
  })
}

// ## One member to an address

// Invites someone at smiths@example.com, and returns the code in their link.
fn invite_smith(staff: TestClient, name: UserName, role: Role = :member) -> Text {
  since = checkpoint()
  staff.send(Server.people.invite(name, "smiths@example.com", role))
  mailed_code("smiths", since)
}

fn accept(code: Str) {
  anonymous().send(Server.reset.set_password(code, "a-password"))
}

fn invitees(staff: TestClient) -> List<Text> {
  staff.send(Server.people.list())
    .filter(it => it.is_invited)
    .map(it => "{it.name}: {it.role.name}")
}

const held_by_ann = "Ann Smith has already been invited at that address. Each member needs their own address. To free this one, the first invitation can be withdrawn."

test "a second name at one address is refused, and the first invitation stands"
    with scenarios, test_tabs {
  play(() => {
    admin = signed_in("admin")
    anns_code = invite_smith(admin, "Ann Smith", :committee)
    inviter = if each(true, false) { copy admin } else { invited("cy", :committee).0 }
    (tab, since) = (inviter.open_tab("/committee/people"), checkpoint())
    tab.type("Their name", "Bob Smith")
    tab.type("Their email", "Smiths@Example.com")
    tab.click("Invite")
    expect invitees(admin) == ["Ann Smith: committee"]
    expect tab.is_visible(held_by_ann)

    wait(1m)
    expect since.outgoing_calls("MAIL").is_empty()
    accept(anns_code)
    expect signed_in("smiths").send(Server.account.my_name()) == "Ann Smith"
  })
}

test "inviting someone again takes the last role, and ends the first link" with scenarios {
  play(() => {
    admin = signed_in("admin")
    first_code = invite_smith(admin, "Ann Smith", :committee)
    second_code = invite_smith(admin, "Ann Smith", :member)
    expect invitees(admin) == ["Ann Smith: member"]
    expect accept(first_code) fails e and e.message == "This link has been used or has expired."
    accept(second_code)
    expect not signed_in("smiths").send(Server.account.is_committee())
  })
}

test "an invitation can be sent again, and holds its address until it's withdrawn" with scenarios {
  play(() => {
    admin = signed_in("admin")
    first_code = invite_smith(admin, "Ann Smith", :committee)
    second_code = invite_smith(admin, "ann smith")
    expect second_code != first_code

    wait(30 * 24h)
    expect accept(second_code) fails _
    if each(false, true) {
      admin.send(Server.people.set_disabled(id_of(admin, "smiths"), true))
    }

    expect invite_smith(admin, "Bob Smith") fails e
      and e.message.starts_with("ann smith has already been invited")

    admin.send(Server.people.withdraw(id_of(admin, "smiths")))
    accept(invite_smith(admin, "Bob Smith"))
    expect signed_in("smiths").send(Server.account.my_name()) == "Bob Smith"
  })
}

test "of two who are invited at one address at once, one is refused" with scenarios {
  play(() => {
    admin = signed_in("admin")
    simulate(only: [], () => {
      replies = tasks.map(["Ann", "Bob"], name => {
        admin.post_call(Server.people.invite(name, "smiths@example.com", :member))
      })

      first = if replies[0].status() == 200 { "Ann" } else { "Bob" }
      expect replies.count(it => it.contains("{first} has already been invited")) == 1
      expect invitees(admin) == ["{first}: member"]
    })
  })
}

table Smith   | typed: Str         | person: Int {
  ann         | "Ann Smith"        | 1
  ann_again   | " ANN smith\u{a0}" | 1
  anne        | "Anne Smith"       | 2
  emile       | "Émile Smith"      | 3
  emile_again | "émile smith"      | 3
}

type Step = invite(Smith, Role, is_in_capitals: Bool) | withdraw

test "an invitation stands, with its link, until it's withdrawn or sent again" (steps: List<Step>)
    with scenarios {
  set_time_limit(5m)
  play(() => {
    admin = signed_in("admin")
    var holder: Smith? = none, listed = List<Text>(), code = ""
    for step in steps {
      if step is :invite(smith, role, is_in_capitals) {
        email = if is_in_capitals { "SMITHS@EXAMPLE.COM" } else { "smiths@example.com" }
        (inviting, since) = (Server.people.invite(smith.typed, email, role), checkpoint())
        if holder is some(first) and first.person != smith.person {
          expect admin.send(inviting) fails e and e.message.contains(first.typed)
        } else {
          admin.send(inviting)
          (holder, listed) = (smith, ["{smith.typed}: {role.name}"])

          // The mail goes to the address as it was first typed, which `mailed_code` may not find.
          wait(20s)
          [sent] = since.outgoing_calls("MAIL") else panic("an invitation is one mail")
          expect sent.header("to").lower_ascii().contains("smiths@example.com")
          code = Text(sent.body.lines()[0].cut('#').1 else panic("it starts with the link"))
        }
      } else if holder is not none {
        admin.send(Server.people.withdraw(id_of(admin, "smiths")))
        (holder, listed) = (none, [])
      }

      expect invitees(admin) == listed
    }

    if holder is not none { accept(code) }
  })
}
