// A member's balance, and how much weight it gives their ticks.
import ../../share/count { grant }

// More coins than this wouldn't fit on the card. The number beside them is still exact.
const most_coins = 12

pub view Purse(held: Int, is_vote_open: Bool) {
  live weight = (held + grant).with_commas()

  <div class="card stack purse">
    <h2>"Your credits"</h2>
    <p class="held"><strong>{held.with_commas()}</strong>" saved up"</p>
    <Coins held={held}/>
    <p class="weight">
      if is_vote_open {
        "Voting adds {grant}, so each of your ticks counts for "
      } else {
        "The next vote adds {grant}, so each of your ticks will count for "
      }
      <strong>{@weight}</strong>
      "."
    </p>
    <a href="/credits">"See where they came from"</a>
  </div>
}

// Each coin is one vote's worth of credits. The outlined one is still to come.
view Coins(held: Int) {
  <div class="coins" aria-hidden="true">
    for i in 0..min(held.ceil_div(grant), most_coins) {
      <span class="coin" style.--full="{min(held - i * grant, grant) * 100 / grant}%"></span>
    }
    <span class="coin to-come">"+{grant}"</span>
  </div>
}
