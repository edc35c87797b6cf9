// How the vote works, for a member who wants to be sure that it's fair.
import ../../share/booking { hours_until_handout }
import ../../share/count { grant }
import ../../share/vote { days_until_final, least_days_between_closings, least_days_to_vote }
import ./example_year { ExampleYear }
import ./layout { MemberLayout }
import ./steps { Steps }

view HelpScreen() at "/help" in MemberLayout {
  <title>"How it works"</title>
  <h1>"How it works"</h1>
  <Steps/>
  <ExampleYear/>
  <h2>"Questions"</h2>
  <div class="card">
    <Question asked="Does ticking more outings weaken my vote?">
      "In this vote, all of your credits stand behind each outing that you tick. But you pay if any outing that you ticked wins, which leaves you less for the next vote. To save up for a favorite, tick only that."
    </Question>
    <Question asked="How much does the winning outing cost?">
      "It costs {grant} credits for each member who voted, so 2,000 if there were twenty. Those who ticked it pay equal shares, rounded up. Anyone who has less than a share pays what they have, and the others make up the rest as far as they can. Nobody ever owes anything."
    </Question>
    <Question asked="What if I don't like any of the outings?">
      "Press “None of these for me”. You still gain your {grant} credits. You can also "
      <a href="/ideas">"suggest an outing"</a>
      "."
    </Question>
    <Question asked="What if I miss a month?">
      "You keep all your credits, but you don't gain any that month."
    </Question>
    <Question asked="What if there's a tie?">
      "The outing that has waited longest for a turn wins. That's the one that's higher on the ballot."
    </Question>
    <Question asked="Does paying credits reserve a seat?">
      "No. Credits only choose the outing, so ask for a seat even if you paid for it. Asking costs no credits, and it makes no difference whether or how you voted. You don't get credits back if you have no seat."
    </Question>
    <Question asked="How do I get a seat?">
      "Once booking opens, ask on the first screen for one seat, or for two with a companion. Requests gather for {hours_until_handout} hours, and then seats are handed out. You can still ask after that. Until the outing leaves, you can also drop your companion and keep your place, or give it up."
    </Question>
    <Question asked="Can I add a companion later?">
      "Yes. Until the outing leaves, press “Add a companion”, beside “Give up my place”. If you're waiting, you stay where you are in line, and wait for two seats. If you have a seat, your companion gets one at once, so long as one is free and nobody ahead of you in line is waiting. If not, you're told why, and you keep your own."
    </Question>
    <Question asked="Who comes first in line?">
      "Those with the most misses when booking opened, and then those who asked first. So someone who asks later can go ahead of you, but can never take your seat. From the handout on, the first in line is seated as soon as there's room. A pair is never split, or passed over by anyone behind them, so one seat may stay empty."
    </Question>
    <Question asked="What's a miss?">
      "You get one if you asked before the handout, and were still waiting when the outing left. When an outing leaves with you seated, your misses go back to none. A canceled outing does neither. Nobody else is shown your misses."
    </Question>
    <Question asked="What if the outing is canceled?">
      "You get back exactly the credits that you paid for it. From {days_until_final} days after it leaves, an outing is final. It can't be canceled or moved, and what was paid stays paid. If its vote closed after it was to leave, the {days_until_final} days start from then."
    </Question>
    <Question asked="Can the committee see my ticks?">
      "No. The app shows them which outing won and how many members voted, just as it shows you. But a result can give ticks away, most of all when few members vote. If you're the only one who votes, the winner is something that you ticked."
    </Question>
    <Question asked="How long do I have to vote?">
      "Until the time that's shown beside your ballot, which is at least {least_days_to_vote} days after the vote opens. The committee can give you longer, but can't close the vote early. They can call it off, and then it isn't counted at all."
    </Question>
    <Question asked="How often can there be a vote?">
      "A vote can't close until {least_days_between_closings} days after the last one did, so nobody can pile up credits by holding extra votes."
    </Question>
  </div>
}

view Question(asked: Str, children: view()) {
  <details name="questions"><summary>{asked}</summary><p>children()</p></details>
}
