// The first screen that a member sees. It has the ballot if a vote is open, and the latest results.
import icons { Icon }
import locale
import ../../src/ballots { OwnBallot }
import ../../src/results { Result }
import ./ballot { BallotPaper, Turnout }
import ./dates { day_and_time }
import ./layout { MemberLayout }
import ./own_seat { OwnMisses, OwnSeat, SeatLink }
import ./purse { Purse }
import ./result_card { ResultCard }
import ./steps { Steps }
import ../../src/credits

view Home() at "/" in MemberLayout {
  live current = await Server.ballots.current()
  live balance = await Server.credits.balance()
  live news = await Server.results.news()

  if @current is not none {
    for ended in @news key ended.vote.id {
      winner = ended.vote.winning_choice() else continue
      <SeatLink vote_id={ended.vote.id} title={winner.details.title}/>
    }
  }
  <Heading current={@current} has_news={not @news.is_empty()}/>
  <div class="with-aside">
    <div class="cards">
      if @current is some(ballot) {
        <BallotPaper ballot={ballot} key={ballot.vote.id}/>
      } else if @news.is_empty() {
        <div class="card"><Steps/></div>
      } else {
        for ended in @news key ended.vote.id { <NewsCard ended={ended}/> }
      }
    </div>
    <aside class="stack">
      <Purse held={@balance.held} is_vote_open={@current is not none}/>
      if @current is some(ballot) { <Dates ballot={ballot}/> }
      <OwnMisses/>
      <a class="button" href="/ideas"><Icon name={icons.lightbulb}/>"Suggest an outing"</a>
    </aside>
  </div>
  if @current is not none and not @news.is_empty() {
    <h2>"Already decided"</h2>
    for ended in @news key ended.vote.id { <NewsCard ended={ended}/> }
  }
}

view NewsCard(ended: Result) {
  live vote = ended.vote

  <ResultCard ended={ended}>
    if @vote.status is :chosen(_) and @vote.winning_choice() is some(winner) {
      <OwnSeat vote_id={@vote.id} title={winner.details.title}/>
    }
  </ResultCard>
}

view Heading(current: OwnBallot?, has_news: Bool) {
  <hgroup>
    if current is some(ballot) {
      month = locale.moment_date(ballot.vote.schedule.leaves_at, :month)
      <h1>"Where shall we go in {month}?"</h1>
      <p>
        "Tick what you'd enjoy. You pay credits if one of your ticks wins. To save up for a favorite, tick only that. Nobody else can see your ticks."
      </p>
    } else if has_news {
      <h1>"How the last vote went"</h1>
      <p>"The next ballot will be here when the committee opens it."</p>
    } else {
      <h1>"Welcome"</h1>
      <p>"When the committee opens the first vote, its outings will be here."</p>
    }
  </hgroup>
}

view Dates(ballot: OwnBallot) {
  live schedule = ballot.vote.schedule

  <dl class="card stack terms">
    <div>
      <dt>"You can change your ticks until"</dt>
      <dd>{day_and_time(@schedule.closes_at)}</dd>
    </div>
    <div><dt>"The outing leaves"</dt><dd>{day_and_time(@schedule.leaves_at)}</dd></div>
    <div><dt>"Voted so far"</dt><dd><Turnout vote_id={ballot.vote.id}/></dd></div>
  </dl>
}
