// What a visitor sees, whichever screen they asked for.
import icons { Icon }
import ./sign_in { SignInForm }
import ./steps { Steps }

pub view Welcome() {
  <main class="welcome">
    <hgroup>
      <Icon name={icons.bus}/>
      <h1>"Everyone's Turn"</h1>
      <p>"Our monthly vote on outings, where those who keep missing out get their turn too."</p>
    </hgroup>
    <div class="door"><SignInForm/></div>
    <Steps/>
  </main>
}
