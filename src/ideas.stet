// Outings that members suggest. Credit only helps someone whose kind of outing reaches a ballot.
import calls
import server/backend { Staff, Tx, User }
import ../share/outing { Details, Title }
import ./access
import ./account
import ./state { Idea, Outing, State }

// This keeps one member from burying everyone else's ideas.
const most_waiting = 5

pub type Answer = state.Answer

pub data OwnIdea { key id: Text, title: Text, answer: Answer }
pub data WaitingIdea { key id: Text, title: Text, author: Text }

// Gives the newest first.
export query mine(user: User, db: State) -> List<OwnIdea> {
  access.own_ideas(db, user)
    .reversed()
    .map(((id, idea)) => OwnIdea { id, title: idea.title, answer: idea.answer })
}

export mutation suggest(user: User, edit db: State, edit tx: Tx, title: Title) {
  if access.own_ideas(db, user).count(((_, idea)) => idea.answer is :waiting) >= most_waiting {
    fail calls.invalid("You already have {most_waiting} ideas waiting for the committee's answer.")
  }

  db.ideas.insert(tx.new_id(), Idea { author_id: user.id, title })
}

export query waiting(_: Staff, db: State) -> List<WaitingIdea> {
  unanswered = db.ideas.all().to_list().filter(((_, idea)) => idea.answer is :waiting)
  unanswered.map(((id, idea)) => WaitingIdea {
    id,
    title: idea.title,
    author: account.name_of(db, idea.author_id),
  })
}

// Puts the idea on the list of outings, and returns the outing's id. An idea's words never change,
// so its id says what the committee saw.
export mutation accept(_: Staff, edit db: State, edit tx: Tx, id: Text) -> Text {
  idea = waiting_idea(db, id)
  db.ideas.put(id, Idea { ..idea, answer: :listed })
  outing_id = tx.new_id()
  db.outings.insert(outing_id, Outing { details: Details { title: idea.title } })
  outing_id
}

export mutation decline(_: Staff, edit db: State, id: Text) {
  db.ideas.put(id, Idea { ..waiting_idea(db, id), answer: :declined })
}

fn waiting_idea(db: State, id: Str) -> Idea {
  idea = db.ideas.get(id) else fail calls.not_found()
  if idea.answer is not :waiting { fail calls.invalid("That idea has already been answered.") }
  idea
}
