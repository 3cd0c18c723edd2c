// A user's own account.
import editing { Draft }
import widgets/toasts
import ../../src/account { UserName }
import ./layout { Field, Shell }

view AccountScreen() at "/account" in Shell {
  live me = await Server.account.me()
  live may_rename = await Server.account.may_rename()

  <title>"Your account"</title>
  <h1>"Your account"</h1>
  <div class="columns top">
    if @may_rename { <NameForm name={@me.name}/> } else { <FixedName name={@me.name}/> }
    <PasswordForm/>
  </div>
}

view NameForm(name: UserName) {
  var draft = Draft.of(name)

  <form
    class="card"
    edits={edit @draft}
    key={1}
    on.submit={
      await Server.account.rename(form)
      toasts.show("Your name has been saved.", kind: :success)
    }
  >
    <Field label="Your name" value={edit @draft} required autocomplete="name"/>
    <p class="muted">"This is what everyone sees in the bracket."</p>
    <button>"Save name"</button>
  </form>
}

view FixedName(name: Str) {
  <div class="card stack fixed-name">
    <h2>{name}</h2>
    <p>"You're in a draw or a duel's log, so ask a supervisor to change your name."</p>
  </div>
}

view PasswordForm() {
  <form
    class="card"
    on.submit={
      await Server.account.change_password(form)
      form.reset()
      toasts.show("Your password has been changed.", kind: :success)
    }
  >
    <Field
      label="Current password"
      name="old_password"
      type="password"
      required
      autocomplete="current-password"
    />
    <Field
      label="New password"
      name="new_password"
      type="password"
      required
      autocomplete="new-password"
    />
    <button>"Change password"</button>
  </form>
}
