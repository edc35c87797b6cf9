// The frames that go around the screens.
import avatar { Avatar }
import icons { Icon }
import router
import widgets/dialog
import widgets/toasts
import ../../src/account
import ./sign_in { SignInAgain }

// Goes around every screen.
pub view Layout(children: view()) {
  <title>"Everyone's Turn"</title>
  if Server.session_ended { <SignInAgain/> }

  // An invisible screen keeps its typing and its scroll position.
  <div class.signed-out={Server.session_ended}>
    children()
    <dialog.ConfirmDialog/>
    <toasts.ToastList/>
  </div>

  // The last title wins, and the screen's may be private.
  if Server.session_ended { <title>"Sign in again"</title> }
}

// Goes around the screens that need no account.
pub view VisitorLayout(children: view()) in Layout { <main class="flow narrow">children()</main> }

pub view MemberLayout(children: view()) in Layout {
  live name = await Server.account.my_name()
  live is_committee = await Server.account.is_committee()

  task live { await Server.follow_changes() }

  <div class="shell">
    <header>
      <a class="brand" href="/"><Icon name={icons.bus}/>"Everyone's Turn"</a>
      <nav aria-label="Main">
        <a href="/" aria-current={current_if(0, "")}><Icon name={icons.vote}/>"Vote"</a>
        <a href="/results" aria-current={current_if(0, "results")}>
          <Icon name={icons.calendar_check}/>"Results"
        </a>
        <a href="/credits" aria-current={current_if(0, "credits")}>
          <Icon name={icons.coins}/>"Credits"
        </a>
        <a href="/help" aria-current={current_if(0, "help")}>
          <Icon name={icons.circle_question_mark}/>"Help"
        </a>
        if @is_committee {
          <a href="/committee" aria-current={current_if(0, "committee")}>
            <Icon name={icons.clipboard_list}/>
            "Committee"
          </a>
        }
      </nav>
      <a class="row account-link" href="/account" aria-label="Your account">
        <Avatar name={@name}/>
        <span class="name">{@name}</span>
      </a>
    </header>
    <main class="flow">children()</main>
  </div>
}

pub view CommitteeLayout(children: view()) in MemberLayout {
  <nav class="sections" aria-label="Committee">
    <a href="/committee" aria-current={current_if(1, "")}>"Votes"</a>
    <a href="/committee/outings" aria-current={current_if(1, "outings")}>"Outings"</a>
    <a href="/committee/people" aria-current={current_if(1, "people")}>"People"</a>
  </nav>
  children()
}

// Marks a link as the current one if the address has `segment` at that depth.
fn current_if(depth: Size, segment: Str) -> Literal? {
  if (router.segments().get(depth) else "") == segment { "page" } else { none }
}

// An input and its label. If what's typed is refused, Stet puts the reason after the label, inside
// the div.
pub view Field(label: Str, ...input) {<div><label>{label} <input .../></label></div>}
