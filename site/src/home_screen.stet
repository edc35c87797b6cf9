// The first screen that a member sees.
import locale
import ../../src/ballots { OwnBallot }
import ./ballot { BallotPaper, Turnout }
import ./dates { day_and_time }
import ./layout { MemberLayout }

view Home() at "/" in MemberLayout {
  live current = await Server.ballots.current()

  if @current is some(ballot) {
    <OpenVote ballot={ballot} key={ballot.vote.id}/>
  } else {
    <h1>"There's no vote open just now"</h1>
  }
}

view OpenVote(ballot: OwnBallot) {
  live schedule = ballot.vote.schedule

  <hgroup>
    <h1>"Where shall we go in {locale.moment_date(@schedule.leaves_at, :month)}?"</h1>
    <p>"Tick every outing that you'd enjoy. Nobody else can see your ticks."</p>
  </hgroup>
  <div class="with-aside">
    <BallotPaper ballot={ballot}/>
    <aside class="stack">
      <dl class="card stack terms">
        <div>
          <dt>"You can change your ticks until"</dt><dd>{day_and_time(@schedule.closes_at)}</dd>
        </div>
        <div><dt>"The outing leaves"</dt><dd>{day_and_time(@schedule.leaves_at)}</dd></div>
        <div><dt>"Voted so far"</dt><dd><Turnout vote_id={ballot.vote.id}/></dd></div>
      </dl>
    </aside>
  </div>
}
