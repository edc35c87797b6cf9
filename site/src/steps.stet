// The whole idea in three steps, for members and visitors alike.
import icons { Icon }
import ../../share/count { grant }

pub view Steps() {
  <ol class="steps">
    <Step icon={icons.square_check_big} title="Tick what you'd enjoy">
      "Tick as many outings as you like. To save up for a favorite, tick only that. Nobody else sees your ticks."
    </Step>
    <Step icon={icons.coins} title="Everyone gains credits">
      "Each voter gains {grant}, and the outing with the most credit behind it wins."
    </Step>
    <Step icon={icons.bus} title="Your turn comes around">
      "Only those who ticked the winner pay for it. The rest save up, and count for more next time."
    </Step>
  </ol>
}

view Step(icon: icons.Drawing, title: Str, children: view()) {
  <li>
    <span class="mark"><Icon name={icon}/></span>
    <div><h2>{title}</h2><p>children()</p></div>
  </li>
}
