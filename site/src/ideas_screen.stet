// Where a member suggests an outing, and where the committee answers.
import router
import widgets/dialog
import ../../src/ideas { WaitingIdea }
import ./layout { Field, MemberLayout }

view IdeasScreen() at "/ideas" in MemberLayout {
  live mine = await Server.ideas.mine()

  <title>"Suggest an outing"</title>
  <hgroup>
    <h1>"Suggest an outing"</h1>
    <p>"The committee will see your idea and your name, and can put it on a ballot."</p>
  </hgroup>
  <form
    class="card"
    on.submit={
      await Server.ideas.suggest(form)
      form.reset()
    }
  >
    <Field label="Where would you like to go?" name="title" required autocomplete="off"/>
    <footer><button class="primary">"Send it to the committee"</button></footer>
  </form>
  if not @mine.is_empty() {
    <h2>"Your ideas"</h2>
    <ul class="list card ideas">
      for idea in @mine {
        <li>
          <div>{idea.title}</div>
          match idea.answer {
            :waiting => <span class="badge">"Waiting for an answer"</span>
            :listed => <span class="badge success">"Added to the list"</span>
            :declined => <span class="badge warning">"Not this time"</span>
          }
        </li>
      }
    </ul>
  }
}

pub view WaitingIdeas(waiting: List<WaitingIdea>) {
  if waiting.is_empty() { return }

  <div class="card stack suggested">
    <h2>"Suggested by members"</h2>
    <ul class="list ideas">
      for idea in waiting {
        <li>
          <div>{idea.title}<small>"From {idea.author}"</small></div>
          <button
            aria-label="Add {idea.title} to the list"
            on.click={
              outing_id = await Server.ideas.accept(idea.id)
              router.push("/committee/outings/{outing_id}")
            }
          >
            "Add to the list"
          </button>
          <button aria-label="Decline {idea.title}" on.click={await decline(idea)}>
            "Decline"
          </button>
        </li>
      }
    </ul>
  </div>
}

fn decline(idea: WaitingIdea) {
  is_sure = await dialog.confirm(
    "Decline {idea.title}?",
    "{idea.author} will see that it wasn't taken up. This can't be undone.",
    accept: "Decline it",
    decline: "Leave it waiting",
    is_destructive: true,
  )
  if is_sure { await Server.ideas.decline(idea.id) }
}
