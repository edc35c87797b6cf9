// A year of votes between two groups who never agree, counted as the real ones are.
import locale
import ../../share/count { Voter, grant }
import ../../share/outing { Kind }
import ./outing_summary { KindPicture }

const members = 20

// `garden` and `museum` are the credits that were behind each.
data Month { winner: Kind, garden: Int, museum: Int }

pub view ExampleYear() {
  var museum_lovers = 6
  live months = year_with(@museum_lovers)
  live museum_turns = @months.count(month => month.winner is :museum)

  <div class="card stack">
    <h2>"Try it: a year with {members} members"</h2>
    <label>
      "{members - @museum_lovers} always tick the garden, and {@museum_lovers} the museum"
      <input type="range" aria-label="Museum lovers" min="1" max="9" value={edit @museum_lovers}/>
    </label>
    <ol class="year">
      for i, month in @months key i {
        <li class.turn={month.winner is :museum}>
          <small class="muted">{locale.month_name(i + 1, short: true)}</small>
          <KindPicture kind={month.winner}/>
          <strong>
            if month.winner is :museum { "Museum" } else { "Garden" }
          </strong>
          <small class="score">
            "{max(month.garden, month.museum).with_commas()} to {min(month.garden, month.museum).with_commas()}"
          </small>
        </li>
      }
    </ol>
    <p role="status">
      "By a show of hands, the garden would win every month. With credits, the museum "
      if @museum_turns == 0 {
        <strong>"gets its turn the next year."</strong>
      } else {
        <strong>"gets {@museum_turns.with_noun("turn", "turns")} in the year."</strong>
      }
    </p>
  </div>
}

fn year_with(museum_lovers: Int) -> List<Month> {
  var voters = List.filled_by(members, i => Voter {
    ticks: [if i < museum_lovers { "museum" } else { "garden" }],
    credits: 0,
  })

  var months = List<Month>()
  for _ in 0..12 {
    for edit voter in voters { voter.credits += grant }

    // As on a real ballot, the one that has waited longer is listed first.
    ballot: List<Text> = if months.last()?.winner is some(:museum) {
      ["garden", "museum"]
    } else {
      ["museum", "garden"]
    }

    decision = count.decide(ballot, voters) else panic("everyone has ticked something")
    months.push(Month {
      winner: if decision.winner == "museum" { :museum } else { :garden },
      garden: count.backing(voters, "garden"),
      museum: count.backing(voters, "museum"),
    })

    for edit voter in voters { voter.credits -= decision.payment(voter) }
  }

  months
}
