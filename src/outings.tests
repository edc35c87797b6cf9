import test_tabs { css }
import server/scenarios
import ../share/vote { Schedule }
import ./kit { add_outing, joined, play, signed_in }

test "the committee adds, edits and removes an outing" with scenarios, test_tabs {
  play(() => {
    tab = signed_in("admin").open_tab("/committee/outings")
    expect tab.has_text(css("main"), "The list is empty.")
    tab.click("Add an outing")
    tab.type("Name", " ")
    tab.click("Save")
    expect tab.is_visible("Give it a name of up to 80 characters.")
    tab.type("Name", "Rose garden")
    tab.type("Walking", "plenty")
    tab.type("Ticket price, if any", "$8")
    tab.click("Save")
    expect tab.texts(css(".facts span")) == ["Lots of walking", "$8"]

    tab.click("Edit Rose garden")
    tab.click("It has no steps, so it suits wheelchairs and walkers")
    tab.click("Save")
    expect tab.texts(css(".facts span")) == ["Lots of walking", "No steps", "$8"]

    tab.click("Remove Rose garden")
    tab.click("Keep it")
    expect tab.texts(css("h3")) == ["Rose garden"]
    tab.click("Remove Rose garden")
    tab.click("Remove it")
    expect tab.texts(css("h3")).is_empty()
  })
}

test "an outing isn't edited or removed from a screen that's out of date" with scenarios {
  play(() => {
    admin = signed_in("admin")
    id = add_outing(admin, "Zoo")
    seen = Outing { id, details: Details { title: "Zoo" } }
    _ = admin.send(Server.outings.update(id, Edit.of(seen.details, Details { title: "Aquarium" })))

    late_edit = Server.outings.update(id, Edit.of(seen.details, Details { title: "Farm" }))
    expect admin.send(late_edit) fails e and e.code == "changed_elsewhere"
    expect admin.send(Server.outings.remove(Seen.of(seen))) fails e
      and e.code == "changed_elsewhere"
    expect admin.send(Server.outings.details_of(id)).title == "Aquarium"
  })
}

test "a member isn't offered the committee's screens, and is refused them"
    with scenarios, test_tabs {
  play(() => {
    ann = joined("ann")
    expect add_outing(ann, "Zoo") fails e and e.kind is :forbidden
    expect not ann.open_tab("/account").is_visible("Committee")
    expect not ann.open_tab("/committee/outings").is_visible("Add an outing")
  })
}

data Trip { is_zoo: Bool, day: u8, is_canceled: Bool }

test "an outing's last turn is the latest of its trips that weren't canceled" (trips: [Trip]) {
  var db = State {}
  for i, trip in trips {
    (winner, leaves_at) = (if trip.is_zoo { "zoo" } else { "farm" }, start_of(trip.day))
    db.votes.insert("{i}", state.Vote {
      choices: [],
      schedule: Schedule { closes_at: Moment.epoch(), leaves_at },
      status: if trip.is_canceled { :canceled(winner, leaves_at) } else { :chosen(winner) },
    })
  }

  days = trips.filter(trip => trip.is_zoo and not trip.is_canceled).map(trip => trip.day)
  expect db.last_turns().get("zoo") == days.max().map(day => start_of(day))
}

fn start_of(day: u8) -> Moment { Moment.epoch() + 24h * Int(day) }
