// The email that tells members of a vote, since those who have stopped coming wouldn't otherwise
// look. Everyone gets the same words, apart from the news of their own seat, so a mail gives away
// nobody's ticks or credits. It has no dates, since only the page knows the reader's time zone.
import error
import json { Json }
import smtp
import server/backend { Tx, User }
import server/jobs
import server/mail
import ./mail_settings { Mailer }
import ./state { State, Vote, database }

pub type Event = opened | closed | moved | canceled | booking_opened | seated
pub Event is Json

// What a letter is about. One that an earlier release queued doesn't say.
data Topic { vote_id: Text, event: Event }
Topic is Json

data Letter { member_id: Text, subject: Text, text: Text, topic: Topic? = none }
Letter is Json { is_saved = true }

data Letters {}

Letters is jobs.Queue {
  name = "letters"
  Value = Letter
}

export query is_wanted(user: User, db: State) -> Bool { db.wants_mail(user.id) }

export mutation set_wanted(user: User, edit db: State, is_wanted: Bool) {
  db.mail_choices.put(user.id, is_wanted)
}

pub fn announce(db: State, edit tx: Tx, vote_id: Str, event: Event) {
  tell(db, edit tx, db.names.all().keys(), vote_id, event)
}

// Queues the mail in the change that it's about, so that a crash can't lose one without the other.
pub fn tell(db: State, edit tx: Tx, member_ids: [Text], vote_id: Str, event: Event) {
  (subject, text) = wording(db.votes.get(vote_id) else return, event) else return
  topic = Topic { vote_id, event }
  for member_id in member_ids {
    Letters {}.add(edit tx, "everyone", Letter { member_id, subject, text, topic })
  }
}

const invitation_subject = "Where shall we go next?"

// Returns the subject and the text, or none if there's nothing worth a mail.
fn wording(vote: Vote, event: Event) -> (Text, Text)? {
  if event is :opened {
    outings = vote.choices.map(choice => "- {choice.details.title}").join("\n")
    return (
      invitation_subject,
      "A new vote is open. Tick each outing that you'd enjoy:\n\n{outings}",
    )
  }

  title = (try vote.status.winner_among(vote.choices)).details.title
  match event {
    :moved => ("Our outing has a new date", "{title} has been moved. Please check the new date.")
    :canceled => (
      "Our outing is canceled",
      "{title} is canceled. Any credits that you paid for it have been returned.",
    )
    :booking_opened => (
      "Booking is open",
      "You can now ask for a seat on {title}.\n\nPaying credits doesn't reserve one, so please ask if you'd like to come.",
    )
    :seated => (
      "You have a seat",
      "You have a seat on {title}.\n\nIf you can't come, please give it up, so that someone else can.",
    )
    :opened | :closed =>
      ("Our next outing has been chosen", "{title} won the vote. See the date, and your credits.")
  }
}

// Sends the queued mail until the server stops. account_mail logs what's wrong with the settings.
pub fn send_letters() {
  mailer = mail_settings.mailer() catch _ { return }
  site_url = mail_settings.site_url() catch _ { return }
  Letters {}.run_calls(database, :one_peer, job => send(mailer, site_url, job))
}

// Letters can wait for days, and then go out in any order.
fn Topic.is_current(self, db: State, member_id: Str, now: Moment) -> Bool {
  vote = db.votes.get(@vote_id) else panic("a vote is never removed")
  match @event {
    // A vote can be counted late, so its status alone won't do.
    :opened => vote.status is :open and now < vote.schedule.closes_at
    :closed | :moved => vote.status is :chosen(_)
    :canceled => true
    :booking_opened => vote.is_to_leave(now)
    :seated =>
      vote.is_to_leave(now) and db.bookings.read(@vote_id, it => it.is_seated(member_id)) == true
  }
}

fn Letter.is_current(self, db: State, now: Moment) -> Bool {
  if @topic is some(topic) { return topic.is_current(db, @member_id, now) }
  if @subject != invitation_subject { return true }

  // With no topic, only its words say which vote an invitation is for.
  vote_id = db.open_vote_id() else return false
  vote = db.votes.get(vote_id) else panic("it was just found")
  wording(vote, :opened) == some((@subject, @text))
    and Topic { vote_id, event: :opened }.is_current(db, @member_id, now)
}

// Since this was queued, its news may have changed, and its reader may have left or asked for no
// more mail.
fn send(mailer: Mailer, site_url: Href, job: jobs.Job<Letter>) {
  Letter { member_id, subject, text, .. } = job.value
  if not job.value.is_current(database.state(), Clock.now()) { return }

  member = database.members().get(member_id) else return
  if member.disabled or member.invited or not database.state().wants_mail(member_id) { return }

  address = smtp.Address.parse_international(member.name)
    else fail jobs.give_up(error.other("a member's address can't be read"))
  message = smtp.Mail {
    sender: smtp.Mailbox { name: "Everyone's Turn", address: mailer.sender },
    to: [smtp.Mailbox { name: "", address }],
    subject,
    text: "{text}\n\n{site_url}\n\nYou can turn these emails off there, under your name.\n",
  }

  // A relay can take minutes, so this looks again just before the mail's last line. If it's no
  // longer true, the relay discards it, and the next try drops it.
  verdict = mail.try_send_smtp_if(mailer.relay, job.idempotency_key, message, () => {
    job.value.is_current(database.state(), Clock.now())
  })

  jobs.require_sent(verdict)
}
