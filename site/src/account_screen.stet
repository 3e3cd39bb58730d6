// A user's own account.
import editing { Draft }
import widgets/toasts
import ../../src/account { Me }
import ./form_parts { Field }
import ./layout { Shell }

view AccountScreen() at "/account" in Shell {
  live me = await Server.account.me()
  var is_changed = false

  <title>"Your account"</title>
  <header>
    <h1>"Your account"</h1>
  </header>
  <NameForm me={@me}/>
  <form
    class="card short-form"
    on.submit={
      @is_changed = false
      await Server.account.change_password(form)
      form.reset()
      @is_changed = true
    }
  >
    <Field
      label="Current password"
      name="old_password"
      type="password"
      required
      autocomplete="current-password"
    />
    <Field
      label="New password"
      name="new_password"
      type="password"
      required
      autocomplete="new-password"
    />
    <button class="primary">"Change password"</button>
    <p role="status">
      if @is_changed { "Your password has been changed." }
    </p>
  </form>
}

view NameForm(me: Me) {
  var draft = Draft.of(me.name)

  <form
    class="card short-form"
    edits={edit @draft}
    key={1}
    on.submit={
      await Server.account.rename(form)
      toasts.show("The name has been changed.", kind: :success)
    }
  >
    <Field
      label={if me.is_buyer { "Your name" } else { "Farm name" }}
      value={edit @draft}
      required
    />
    <button>"Change name"</button>
  </form>
}
