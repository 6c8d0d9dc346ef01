// A user's own account.
import editing { Draft }
import widgets/toasts
import ../../src/account
import ./layout { BackLink, Field, Narrow }

view AccountScreen() at "/account" in Narrow {
  live is_staff = await Server.account.is_staff()
  live name = await Server.account.my_name()
  var is_changed = false

  <title>"Your account"</title>
  <nav class="row">
    <BackLink href="/" label="Your papers"/>
    if @is_staff { <a class="end" href="/people">"People"</a> }
  </nav>
  <h1>"Your account"</h1>
  <NameForm name={@name}/>
  <form
    class="card"
    on.submit={
      @is_changed = false
      await Server.account.change_password(form)
      form.reset()
      @is_changed = true
    }
  >
    <Field
      label="Current password"
      name="old_password"
      type="password"
      required
      autocomplete="current-password"
    />
    <Field
      label="New password"
      name="new_password"
      type="password"
      required
      autocomplete="new-password"
    />
    <button>"Change password"</button>
    <p role="status">
      if @is_changed { "Your password has been changed." }
    </p>
  </form>
}

view NameForm(name: account.UserName) {
  var draft = Draft.of(name)

  <form
    class="card"
    edits={edit @draft}
    key={1}
    on.submit={
      await Server.account.rename(form)
      toasts.show("Your name has been saved.", kind: :success)
    }
  >
    <Field label="Your name, as it appears on papers" value={edit @draft} autocomplete="name"/>
    <small class="muted">
      "A round keeps the name that you had when it opened, and so does a final order. A new name shows between rounds, and in the next one."
    </small>
    <button>"Save name"</button>
  </form>
}
