// The committee's list of possible outings, and the forms that add and edit one.
import calls
import editing { Draft }
import router
import widgets/dialog
import ../../share/outing { Details, Kind, Walking }
import ../../src/outings { Outing }
import ./ideas_screen { WaitingIdeas }
import ./layout { CommitteeLayout, Field }
import ./outing_summary { OutingSummary }
import ../../src/ideas

view OutingsScreen() at "/committee/outings" in CommitteeLayout {
  live listed = await Server.outings.list()
  live waiting = await Server.ideas.waiting()

  <title>"Possible outings"</title>
  <header>
    <hgroup>
      <h1>"Possible outings"</h1>
      <p>"Each month's ballot is made from this list."</p>
    </hgroup>
    <a class="button primary" href="/committee/outings/new">"Add an outing"</a>
  </header>
  <WaitingIdeas waiting={@waiting}/>
  if @listed.is_empty() {
    <p class="empty">"The list is empty. Add a few outings, with something for every taste."</p>
  }
  <ul class="cards">
    for outing in @listed { <OutingRow outing={outing}/> }
  </ul>
}

view OutingRow(outing: Outing) {
  live title = outing.details.title
  live decision = calls.deciding_on(outing)

  <li class="card with-buttons">
    <OutingSummary details={outing.details}/>
    <div class="row">
      <a class="button" href="/committee/outings/{outing.id}" aria-label="Edit {@title}">"Edit"</a>
      <button
        aria-label="Remove {@title}"
        on.click={
          detail = "It stays on any ballot that already has it."
          if await dialog.confirm(
            "Remove {@title}?",
            detail,
            accept: "Remove it",
            decline: "Keep it",
            is_destructive: true,
          ) {
            await Server.outings.remove(@decision.seen)
          }
        }
      >
        "Remove"
      </button>
    </div>
  </li>
}

view NewOuting() at "/committee/outings/new" in CommitteeLayout {
  var draft = Draft<Details>.blank()

  <title>"Add an outing"</title>
  <hgroup>
    <h1>"Add an outing"</h1>
    <p>"Members will read this on the ballot."</p>
  </hgroup>
  <form
    class="card"
    edits={edit @draft}
    key={1}
    on.submit={
      _ = await Server.outings.add(form)
      router.push("/committee/outings")
    }
  >
    <OutingFields details={edit @draft}/>
  </form>
}

view OutingEditor(id: Text) at "/committee/outings/{id}" in CommitteeLayout {
  live saved = await Server.outings.details_of(id)
  var draft = Draft.of(@saved)

  <title>"Edit an outing"</title>
  <hgroup>
    <h1>"Edit an outing"</h1>
    <p>"A ballot that's already open keeps the wording that members were shown."</p>
  </hgroup>
  <form
    class="card"
    edits={edit @draft}
    key={id}
    on.submit={
      await Server.outings.update(id, form)
      router.push("/committee/outings")
    }
  >
    <OutingFields details={edit @draft}/>
  </form>
}

view OutingFields(edit details: Draft<Details>) {
  <Field label="Name" value={edit @details.title} required autocomplete="off"/>
  <div><label>"What's it like?" <textarea value={edit @details.about}></textarea></label></div>
  <div class="columns">
    <label>
      "Kind"
      <select value={edit @details.kind}>
        for kind in Kind.all { <option value={kind.name}>{kind.label}</option> }
      </select>
    </label>
    <label>
      "Walking"
      <select value={edit @details.walking}>
        for amount in Walking.all { <option value={amount.name}>{amount.label}</option> }
      </select>
    </label>
    <Field label="Ticket price, if any" value={edit @details.price} placeholder="$12 with lunch"/>
  </div>
  <label>
    <input type="checkbox" checked={edit @details.is_step_free}/>
    "It has no steps, so it suits wheelchairs and walkers"
  </label>
  <footer>
    <button class="primary">"Save"</button>
    <button type="button" on.click={router.push("/committee/outings")}>"Cancel"</button>
  </footer>
}
