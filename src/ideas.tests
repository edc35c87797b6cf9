import test_tabs { css }
import server/scenarios { TestClient, wait }
import ./kit { joined, play, signed_in }
import ./outings

test "a member suggests outings, and reads the committee's answers" with scenarios, test_tabs {
  play(() => {
    (ann, bob) = (joined("ann").open_tab("/"), joined("bob"))
    ann.click("Suggest an outing")
    for title in ["Planetarium", "Skydiving", "Tram museum"] {
      ann.type("Where would you like to go?", title)
      ann.click("Send it to the committee")
    }

    office = signed_in("admin").open_tab("/committee/outings", browser: "office")
    expect office.texts(css(".ideas small")) == ["From ann", "From ann", "From ann"]
    office.click("Decline Skydiving")
    office.click("Decline it")
    office.click("Add Planetarium to the list")
    expect office.value("Name") == "Planetarium"
    office.click("Cancel")
    expect office.texts(css("h3")) == ["Planetarium"] and office.count(css(".ideas li")) == 1

    ann.reload()
    expect ann.texts(css(".ideas div")) == ["Tram museum", "Skydiving", "Planetarium"]
    expect ann.texts(css(".ideas .badge"))
      == ["Waiting for an answer", "Not this time", "Added to the list"]
    expect bob.send(Server.ideas.mine()).is_empty()
  })
}

test "an idea isn't declined until that's confirmed" with scenarios, test_tabs {
  play(() => {
    ann = joined("ann")
    for title in ["Zoo", "Farm"] { ann.send(Server.ideas.suggest(title)) }
    office = signed_in("admin").open_tab("/committee/outings")
    office.click("Decline Zoo")
    expect answers(ann) == ["Farm: waiting", "Zoo: waiting"]
    expect office.has_text(css("dialog"), "Decline Zoo?")

    if each(true, false) { office.click("Leave it waiting") } else { office.press("escape") }
    expect answers(ann) == ["Farm: waiting", "Zoo: waiting"]
    office.click("Decline Zoo")
    office.click("Decline it")
    expect answers(ann) == ["Farm: waiting", "Zoo: declined"]
  })
}

test "if an idea is answered while I'm asked about it, the question goes, and the next idea waits"
    with scenarios, test_tabs {
  play(() => {
    (admin, ann) = (signed_in("admin"), joined("ann"))
    for title in ["Zoo", "Farm"] { ann.send(Server.ideas.suggest(title)) }
    office = admin.open_tab("/committee/outings")
    office.click("Decline Zoo")
    _ = admin.send(Server.ideas.accept(admin.send(Server.ideas.waiting())[0].id))
    wait(15s)
    expect office.count(css("dialog")) == 0
    expect answers(ann) == ["Farm: waiting", "Zoo: listed"]
  })
}

fn answers(member: TestClient) -> List<Text> {
  member.send(Server.ideas.mine()).map(it => "{it.title}: {it.answer.name}")
}

test "only the committee answers an idea, and only once" with scenarios {
  play(() => {
    (admin, ann) = (signed_in("admin"), joined("ann"))
    ann.send(Server.ideas.suggest("Planetarium"))
    id = copy ann.send(Server.ideas.mine())[0].id
    expect ann.send(Server.ideas.accept(id)) fails e and e.kind is :forbidden
    _ = admin.send(Server.ideas.accept(id))
    expect admin.send(Server.ideas.accept(id)) fails e
      and e.message.contains("already been answered")
    expect admin.send(Server.outings.list()).size == 1
  })
}

test "a member can have five ideas waiting, and no more" with scenarios {
  play(() => {
    (admin, ann) = (signed_in("admin"), joined("ann"))
    for number in 1..=5 { ann.send(Server.ideas.suggest("Idea {number}")) }
    expect ann.send(Server.ideas.suggest("Idea 6")) fails e
      and e.message.contains("5 ideas waiting")
    admin.send(Server.ideas.decline(admin.send(Server.ideas.waiting())[0].id))
    ann.send(Server.ideas.suggest("Idea 6"))
  })
}
