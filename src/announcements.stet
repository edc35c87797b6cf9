// The email that tells members of a vote, since those who have stopped coming wouldn't otherwise
// look. Everyone gets the same words, apart from the news of their own seat, so a mail gives away
// nobody's ticks or credits. It has no dates, since only the page knows the reader's time zone.
import error
import json { Json }
import smtp
import server/backend { Tx, User }
import server/jobs
import server/mail
import ./mail_settings { Mailer }
import ./old_letters
import ./state { State, Vote, database }

pub type Event = opened | closed | moved | canceled | booking_opened | seated
pub Event is Json

// What a letter is about.
data Topic { vote_id: Text, event: Event }
Topic is Json

// One member's mail, as it waits to be sent. Only an old one has no topic (old_letters.stet).
data Letter { member_id: Text, subject: Text, text: Text, topic: Topic? = none }
Letter is Json { is_saved = true }

data Letters {}

Letters is jobs.Queue {
  name = "letters"
  Value = Letter
}

export query is_wanted(user: User, db: State) -> Bool { db.wants_mail(user.id) }

export mutation set_wanted(user: User, edit db: State, is_wanted: Bool) {
  db.mail_choices.put(user.id, is_wanted)
}

// Tells every member.
pub fn announce(db: State, edit tx: Tx, vote_id: Str, event: Event) {
  tell(db, edit tx, db.names.all().keys(), vote_id, event)
}

// Queues the mail in the change that it's about, so that a crash can't lose one without the other.
pub fn tell(db: State, edit tx: Tx, member_ids: [Text], vote_id: Str, event: Event) {
  (subject, text) = wording(db.votes.get(vote_id) else return, event) else return
  topic = Topic { vote_id, event }
  for member_id in member_ids {
    Letters {}.add(edit tx, "everyone", Letter { member_id, subject, text, topic })
  }
}

// ## What each mail says

// Returns the subject and the text. There's no mail if it would name a winner and there isn't one,
// as when a vote closes with nothing ticked.
fn wording(vote: Vote, event: Event) -> (Text, Text)? {
  winner = vote.winning_choice().map(it => Text(it.details.title))
  match event {
    :opened => (
      "Where shall we go next?",
      "A new vote is open. Tick each outing that you'd enjoy:\n\n{list_of_outings(vote)}",
    )
    :closed => (
      "Our next outing has been chosen",
      "{try winner} won the vote. See the date, and your credits.",
    )
    :moved =>
      ("Our outing has a new date", "{try winner} has been moved. Please check the new date.")
    :canceled => (
      "Our outing is canceled",
      "{try winner} is canceled. Any credits that you paid for it have been returned.",
    )
    :booking_opened => (
      "Booking is open",
      "You can now ask for a seat on {try winner}.\n\nPaying credits doesn't reserve one, so please ask if you'd like to come.",
    )
    :seated => (
      "You have a seat",
      "You have a seat on {try winner}.\n\nIf you can't come, please give it up, so that someone else can.",
    )
  }
}

fn list_of_outings(vote: Vote) -> Text {
  vote.choices.map(choice => "- {choice.details.title}").join("\n")
}

// ## When it's still true

// Letters can wait for up to 3 days, and then go out in any order.
fn Letter.is_still_true(self, db: State, now: Moment) -> Bool {
  topic = @topic else return old_letters.is_worth_sending(@subject, @text, db, now)
  vote = db.votes.get(topic.vote_id) else panic("a vote is never removed")
  match topic.event {
    :opened => vote.takes_ticks(now)
    :closed | :moved => vote.status is :chosen(_)
    :canceled => true
    :booking_opened => vote.is_to_leave(now)
    :seated => vote.is_to_leave(now)
      and db.bookings.read(topic.vote_id, it => it.is_seated(@member_id)) == true
  }
}

// ## Sending

// Sends the queued mail until the server stops. account_mail logs what's wrong with the settings.
pub fn send_letters() {
  mailer = mail_settings.mailer() catch _ { return }
  site_url = mail_settings.site_url() catch _ { return }
  Letters {}.run_calls(database, :one_peer, job => send(mailer, site_url, job))
}

// Since this was queued, its news may have changed, and its reader may have left or asked for no
// more mail.
fn send(mailer: Mailer, site_url: Href, job: jobs.Job<Letter>) {
  Letter { member_id, subject, text, .. } = job.value
  if not job.value.is_still_true(database.state(), Clock.now()) { return }

  member = database.members().get(member_id) else return
  if member.disabled or member.invited or not database.state().wants_mail(member_id) { return }

  address = smtp.Address.parse_international(member.name)
    else fail jobs.give_up(error.other("a member's address can't be read"))
  message = smtp.Mail {
    sender: smtp.Mailbox { name: "Everyone's Turn", address: mailer.sender },
    to: [smtp.Mailbox { name: "", address }],
    subject,
    text: "{text}\n\n{site_url}\n\nYou can turn these emails off there, under your name.\n",
  }

  // A relay can take minutes, so this looks again just before the mail's last line. If it's no
  // longer true, the relay discards it, and the next try drops it.
  verdict = mail.try_send_smtp_if(mailer.relay, job.idempotency_key, message, () => {
    job.value.is_still_true(database.state(), Clock.now())
  })

  jobs.require_sent(verdict)
}
