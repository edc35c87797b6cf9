// The kit that scenes share. A scene runs the real server and page on a simulated network, disk and
// clock, which starts on Monday 1 March 2027, just after 09:00. All times are UTC.
//
// `Server.FILE.NAME(…)` makes the call that the page would. A client's `send` sends it and returns
// the result, or fails as it would on the page. `post_call` returns the whole reply.
import calls { Edit, Seen }
import test_tabs { BrowserTab }
import time
import server/scenarios {
  Checkpoint, TestClient, anonymous, as_user, becomes_true, checkpoint, last_as_reply, move_clock,
  wait,
}
import ../share/booking { Seats }
import ../share/outing { Details }
import ../share/vote { Schedule, ShownVote }
import ./account
import ./ballots
import ./bookings { Party, Position, Roster }
import ./credits { Balance }
import ./main
import ./outings
import ./people
import ./reset
import ./results
import ./roles { Role }
import ./votes

// Starts the server and runs a scene.
pub fn play(scene: fn()) {
  settings: [Str] = [
    "ADMIN_EMAIL=admin@example.com",
    "ADMIN_PASSWORD=a-password",
    "SMTP={scenarios.mail_relay_address("smtp")}",
    "MAIL_FROM=app@example.com",
    "SITE_URL=https://app.example",
  ]

  scenarios.run(main.main, settings: settings, scene)
}

// ## Time

// Reads a time in 2027, such as "03-04 09:59".
pub fn at(day_and_time: Str) -> Moment {
  time.parse("2027-{day_and_time.replace(" ", "T")}:00Z") else panic("that isn't a time")
}

pub fn days_from_now(days: Int) -> Moment { Clock.now().round_down(1m) + days * 24h }

// Sets the server's clock, and gives its jobs the time to notice.
pub fn skip_to(at: Moment) {
  move_clock(at - Clock.now())
  wait(3s)
}

// ## People

// The settings in `play` add an admin, who is `signed_in("admin")`.
pub fn signed_in(name: Str) -> TestClient {
  signing_in = Server.account.sign_in("{name}@example.com", "a-password")
  as_user(name).with_login(anonymous().post_call(signing_in))
}

// Returns someone whom the admin has invited, and their account's id.
pub fn invited(name: Str, role: Role = :member) -> (TestClient, Text) {
  (admin, since) = (signed_in("admin"), checkpoint())
  admin.send(Server.people.invite(name, "{name}@example.com", role))
  anonymous().send(Server.reset.set_password(mailed_code(name, since), "a-password"))
  (signed_in(name), id_of(admin, name))
}

pub fn joined(name: Str) -> TestClient { invited(name).0 }

pub fn id_of(staff: TestClient, name: Str) -> Text {
  everyone = staff.send(Server.people.list())
  copy (everyone.first_where(it => it.email.lower_ascii() == "{name}@example.com")
    else panic("not listed")).id
}

pub fn sign_in_by_form(tab: BrowserTab, name: Str, password: Str) {
  tab.type("Email", "{name}@example.com")
  tab.type("Password", password)
  tab.click("Sign in")
}

// ## Votes

pub fn add_outing(committee: TestClient, title: Str) -> Text {
  committee.send(Server.outings.add(Details { title }))
}

// Opens a vote on the outings with these titles, and lists any that are new. Unless the dates are
// given, the first closes in a week, one that follows a closing in 22 days, and its outing leaves a
// week after that.
pub fn open_vote(
  committee: TestClient,
  closes_at: Moment? = none,
  leaves_at: Moment? = none,
  titles: [Str] = ["Garden", "Museum"],
) -> ShownVote {
  listed = committee.send(Server.outings.list())
  ids = titles.map(title => {
    listed.first_where(it => it.details.title == title)?.id else add_outing(committee, title)
  })

  is_first = not committee.send(Server.results.list()).any(it => it.vote.status.is_counted())
  deadline = closes_at else days_from_now(if is_first { 7 } else { 22 })
  schedule = Schedule { closes_at: deadline, leaves_at: leaves_at else (deadline + 7 * 24h) }
  shown(committee, committee.send(Server.votes.open(ids, schedule)))
}

// Changes an open vote's dates, or moves its outing. A date that's left out stays as it is.
pub fn reschedule(
  committee: TestClient,
  id: Str,
  closes_at: Moment? = none,
  leaves_at: Moment? = none,
) {
  was = shown(committee, id).schedule
  changed = Schedule {
    closes_at: closes_at else was.closes_at,
    leaves_at: leaves_at else was.leaves_at,
  }

  saved = committee.send(Server.votes.reschedule(id, Edit.of(was, changed)))
  expect saved == changed
}

pub fn call_off(committee: TestClient, vote: ShownVote) {
  committee.send(Server.votes.call_off(Seen.of(vote)))
}

pub fn cancel_outing(committee: TestClient, vote: ShownVote) {
  committee.send(Server.votes.cancel_outing(Seen.of(vote)))
}

pub fn outing_id(vote: ShownVote, title: Str) -> Text {
  vote.choices.first_where(it => it.details.title == title)?.id else panic("it's on the ballot")
}

pub fn tick(member: TestClient, vote: ShownVote, title: Str, is_ticked: Bool = true) {
  member.send(Server.ballots.set_tick(outing_id(vote, title), vote.id, is_ticked))
}

// Goes on to a vote's deadline, and returns the vote as it then is.
pub fn close_vote(member: TestClient, vote: ShownVote) -> ShownVote {
  skip_to(vote.schedule.closes_at)
  shown(member, vote.id)
}

// Holds a whole vote, in which each of the gardeners ticks Garden and each historian Museum.
pub fn hold_vote(
  committee: TestClient,
  gardeners: [TestClient],
  historians: [TestClient],
) -> ShownVote {
  vote = open_vote(committee)
  for member in gardeners { tick(member, vote, "Garden") }
  for member in historians { tick(member, vote, "Museum") }
  close_vote(committee, vote)
}

pub fn shown(member: TestClient, id: Str) -> ShownVote { member.send(Server.votes.one(id)) }

pub fn titles(vote: ShownVote) -> List<Text> { vote.choices.map(it => Text(it.details.title)) }

pub fn winning_title(vote: ShownVote) -> Text? { Text((try vote.winning_choice()).details.title) }

pub fn balance(member: TestClient) -> Balance { member.send(Server.credits.balance()) }

// ## Seats

pub fn ask_for(member: TestClient, id: Str, seats: Int) {
  member.send(Server.bookings.ask(id, seats == 2))
}

pub fn add_companion(member: TestClient, id: Str) { member.send(Server.bookings.add_companion(id)) }

pub fn position_of(member: TestClient, id: Str) -> Position? {
  member.send(Server.bookings.standing(id)).own?.position
}

pub fn misses_of(member: TestClient) -> Int { member.send(Server.bookings.my_misses()) }

pub const no_seat = "Every seat is taken, so there's none for a companion. You still have yours."

// `museum` is the id of the vote that it won.
pub data Center {
  admin: TestClient,
  ann: TestClient,
  bob: TestClient,
  cy: TestClient,
  dee: TestClient,
  eve: TestClient,
  museum: Text,
}

// Museum wins on 10 March, and leaves on the 21st. Dee doesn't vote.
pub fn Center.new(now: Moment = at("03-11 10:00")) -> Center {
  (admin, ann, bob, cy) = (signed_in("admin"), joined("ann"), joined("bob"), joined("cy"))
  (dee, eve) = (joined("dee"), joined("eve"))
  vote = open_vote(admin, at("03-10 17:00"), at("03-21 09:00"))
  for member in [copy ann, copy bob, copy cy] { tick(member, vote, "Museum") }
  tick(eve, vote, "Garden")
  _ = close_vote(ann, vote)
  skip_to(now)
  Center { admin, ann, bob, cy, dee, eve, museum: vote.id }
}

pub fn Center.members(self) -> List<TestClient> { [@ann, @bob, @cy, @dee, @eve] }

pub fn Center.open(self, id: Str, seats: Seats) { @admin.send(Server.bookings.open(id, seats)) }

pub fn Center.roster(self, id: Str) -> Roster { @admin.send(Server.bookings.roster(id)) }

pub fn Center.set_seats(self, id: Str, seats: Seats) {
  was = (@roster(id).count else panic("booking is open")).seats
  _ = @admin.send(Server.bookings.set_seats(id, Edit.of(was, seats)))
}

pub fn Center.set_disabled(self, name: Str, is_disabled: Bool) {
  @admin.send(Server.people.set_disabled(id_of(@admin, name), is_disabled))
}

// Returns who is seated and then the line, as in "ann bob+1 | cy+1 dee".
pub fn Center.lists(self, id: Str) -> Text {
  roster = @roster(id)
  "{roster.seated.map(label).sorted().join(" ")} | {roster.waiting.map(label).join(" ")}"
}

fn label(party: Party) -> Text {
  if party.has_companion { "{party.name}+1" } else { party.name }
}

// Opens Museum with 4 seats, and has four members ask.
pub fn Center.gather(self) {
  @open(@museum, 4)
  for (member, seats) in [(@ann, 1), (@bob, 2), (@cy, 2), (@dee, 1)] {
    ask_for(member, @museum, seats)
  }
}

// Goes on from `gather`, to where Bob and Cy have Museum's seats.
pub fn Center.trade_places(self) {
  skip_to(at("03-14 10:00"))
  ask_for(@eve, @museum, 1)
  expect position_of(@eve, @museum) == :waiting(3)
  expect @set_seats(@museum, 2) fails e
    and e.message == "3 seats are taken, so there can't be fewer than that."
  @ann.send(Server.bookings.give_up(@museum))
  expect position_of(@cy, @museum) == :seated
  ask_for(@ann, @museum, 1)
}

// Four members ask for one each of Museum's 4 seats. It's then 12 March.
pub fn four_alone() -> Center {
  center = Center()
  center.open(center.museum, 4)
  for member in center.members()[..4] { ask_for(member, center.museum, 1) }
  skip_to(at("03-12 10:00"))
  center
}

// Ann and her companion, Bob and Cy have the seats, and Dee waits. It's then 14 March.
pub fn full_bus() -> Center {
  center = four_alone()
  add_companion(center.ann, center.museum)
  skip_to(at("03-14 10:00"))
  center
}

// Ann, and Bob with a companion, have 3 of Museum's 6 seats. It's then 14 March.
pub fn half_empty_bus() -> Center {
  center = Center()
  center.open(center.museum, 6)
  ask_for(center.ann, center.museum, 1)
  ask_for(center.bob, center.museum, 2)
  skip_to(at("03-14 10:00"))
  center
}

// ## Mail

// Returns the code in the newest mail to them, which starts with a link that ends in it.
pub fn mailed_code(name: Str, since: Checkpoint) -> Text {
  to_them: Text = "MAIL {name.lower_ascii()}@example.com"
  expect becomes_true(20s, () => not since.outgoing_calls(to_them).is_empty())
  line = copy last_as_reply(since.outgoing_calls(to_them)).body.lines()[0]
  Text(line.cut('#').1 else panic("it starts with the link"))
}

// Returns the first line of each mail that someone has been sent.
pub fn mail_to(name: Str, since: Checkpoint) -> List<Text> {
  wait(1m)
  since.outgoing_calls("MAIL {name}@example.com").map(sent => Text(sent.body.lines()[0]))
}

// Returns a name for each time that those words were mailed.
pub fn who_heard(news: Str, since: Checkpoint) -> Text {
  ["admin", "ann", "bob", "cy", "dee", "eve"]
    .flat_map(name => mail_to(name, since).filter(it => it == news).map(_ => Text(name)))
    .join(" ")
}

pub const seat_news = "You have a seat on Museum."
