import test_tabs { css }
import server/scenarios
import ./account { joined, signed_in }
import ./main { play }

test "the committee lists an outing, and a member can't" with scenarios, test_tabs {
  play(() => {
    (admin, ann) = (signed_in("admin"), joined("ann"))
    adding = Server.outings.add(Details { title: "Rose garden" })
    _ = admin.send(adding)
    expect ann.send(adding) fails e and e.kind is :forbidden
    expect admin.open_tab("/").texts(css("main li")) == ["Rose garden"]
  })
}
