// A user's own account.
import editing { Draft }
import ../../src/account { Naming }
import ../../src/names { UserName }
import ./field { Field }
import ./layout { Narrow }

view AccountScreen() at "/account" in Narrow {
  live name = await Server.account.my_name()
  var is_changed = false

  <title>"Your account"</title>
  <hgroup><h1>"Your account"</h1><p>"You play as {@name}."</p></hgroup>
  <NameForm name={@name}/>
  <form
    class="card"
    on.submit={
      @is_changed = false
      await Server.account.change_password(form)
      form.reset()
      @is_changed = true
    }
  >
    <Field
      label="Current password"
      name="old_password"
      type="password"
      required
      autocomplete="current-password"
    />
    <Field
      label="New password"
      name="new_password"
      type="password"
      required
      autocomplete="new-password"
    />
    <button class="primary">"Change password"</button>
    <p role="status">
      if @is_changed { "Your password has been changed." }
    </p>
  </form>
}

view NameForm(name: UserName) {
  var draft = Draft.of(Naming { name })
  var is_saved = false

  <form
    class="card"
    edits={edit @draft}
    key="name"
    on.submit={
      @is_saved = false
      await Server.account.change_name(form)
      @is_saved = true
    }
  >
    <div>
      <label>"Name" <input value={edit @draft.name} required autocomplete="name"/></label>
    </div>
    <button>"Change name"</button>
    <p role="status">
      if @is_saved { "Your name has been saved." }
    </p>
  </form>
}
