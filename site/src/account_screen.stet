// A member's own account.
import editing { Draft }
import widgets/toasts
import ../../src/account
import ./layout { Field, MemberLayout }
import ../../src/announcements

view AccountScreen() at "/account" in MemberLayout {
  live name = await Server.account.my_name()
  live wants_mail = await Server.announcements.is_wanted()

  <title>"Your account"</title>
  <header>
    <hgroup>
      <h1>"Your account"</h1>
      <p>"If others use this computer, sign out when you're done."</p>
    </hgroup>
    <button class="primary" on.click={Server.sign_out("/")}>"Sign out"</button>
  </header>
  <div class="columns" style.align-items="start">
    <div class="stack"><NameForm name={@name}/><MailSwitch is_saved={@wants_mail}/></div>
    <PasswordForm/>
  </div>
}

view MailSwitch(is_saved: Bool) {
  live is_on = Server.announcements.set_wanted.pending.last()?.args.is_wanted else is_saved

  <label class="card tickable">
    "Email me about votes, outings and seats"
    <input type="checkbox" checked={@is_on} on.change={Server.announcements.set_wanted(checked)}/>
  </label>
}

view NameForm(name: account.UserName) {
  var draft = Draft.of(name)

  <form
    class="card"
    edits={edit @draft}
    key={1}
    on.submit={
      await Server.account.rename(form)
      toasts.show("Your name has been saved.", kind: :success)
    }
  >
    <Field label="Your name" value={edit @draft} required autocomplete="name"/>
    <footer><button>"Save name"</button></footer>
  </form>
}

view PasswordForm() {
  var is_changed = false

  <form
    class="card"
    on.submit={
      @is_changed = false
      await Server.account.change_password(form)
      form.reset()
      @is_changed = true
    }
  >
    <Field
      label="Current password"
      name="old_password"
      type="password"
      required
      autocomplete="current-password"
    />
    <Field
      label="New password"
      name="new_password"
      type="password"
      required
      autocomplete="new-password"
    />
    <p role="status">
      if @is_changed { "Your password has been changed." }
    </p>
    <footer><button>"Change password"</button></footer>
  </form>
}
