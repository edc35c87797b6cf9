// The committee's list of possible outings.
import ../../src/outings
import ./layout { Layout }

view OutingsScreen() at "/" in Layout {
  live listed = await Server.outings.list()

  <h1>"Possible outings"</h1>
  <ul class="list">
    for outing in @listed { <li>{outing.details.title}</li> }
  </ul>
}
