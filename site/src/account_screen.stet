// A user's own account.
import editing { Draft }
import widgets/toasts
import ../../share/words { Name }
import ../../src/account
import ./figures { Named }
import ./layout { Field, Shell }

view AccountScreen() at "/account" in Shell {
  live me = await Server.account.me()

  <title>"Your account"</title>
  <main class="flow narrow">
    <header>
      <hgroup>
        <h1>"Your account"</h1><p><Named name={@me.name}/> ", {@me.role.title.lower_ascii()}"</p>
      </hgroup>
    </header>
    if @me.role is :referee { <NameForm name={@me.name}/> }
    <PasswordForm/>
  </main>
}

view NameForm(name: Name) {
  var draft = Draft.of(name)

  <form
    class="card"
    edits={edit @draft}
    key={1}
    on.submit={
      await Server.account.rename(form)
      toasts.show("Your name has been saved.", kind: :success)
    }
  >
    <Field label="The name that you sign with" value={edit @draft} dir="auto" required/>
    <p class="muted">"Entries that you've already signed keep the name that they have."</p>
    <button>"Save name"</button>
  </form>
}

view PasswordForm() {
  var is_changed = false

  <form
    class="card"
    on.submit={
      @is_changed = false
      await Server.account.change_password(form)
      form.reset()
      @is_changed = true
    }
  >
    <Field
      label="Current password"
      name="old_password"
      type="password"
      required
      autocomplete="current-password"
    />
    <Field
      label="New password"
      name="new_password"
      type="password"
      required
      autocomplete="new-password"
    />
    <button class="primary">"Change password"</button>
    <p role="status">
      if @is_changed { "Your password has been changed." }
    </p>
  </form>
}
