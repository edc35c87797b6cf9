// Every vote that has ended.
import icons { Icon }
import ../../src/results { Result }
import ./layout { MemberLayout }
import ./result_card { ResultCard }

view ResultsScreen() at "/results" in MemberLayout {
  live all_ended = await Server.results.list()

  <title>"Results"</title>
  <hgroup>
    <h1>"Results"</h1>
    <p>"Everyone sees which outing won. Only you see your ticks, and what you paid."</p>
  </hgroup>
  if @all_ended.is_empty() { <p class="empty">"No vote has closed yet."</p> }
  <div class="cards">
    for ended in @all_ended key ended.vote.id {
      <ResultCard ended={ended}><PastBallot ended={ended}/></ResultCard>
    }
  </div>
}

view PastBallot(ended: Result) {
  <div class="past-ballot">
    <p class="muted">
      "{ended.voters.with_noun("member", "members")} voted. "
      if ended.own is none { "These were on the ballot:" } else { "This was your ballot:" }
    </p>
    <ul>
      for choice in ended.vote.choices {
        is_ticked = ended.own?.ticks.has(choice.id) else false
        <li class.ticked={is_ticked}>
          if is_ticked { <Icon name={icons.check}/> }
          {choice.details.title}
          if is_ticked { <span class="sr-only">" (you ticked this)"</span> }
        </li>
      }
    </ul>
  </div>
}
