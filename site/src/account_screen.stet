// A user's own account.
import editing { Draft }
import messages
import widgets/toasts
import ../../src/account
import ./forms { Field }
import ./layout { LanguageLink, Shell }

view AccountScreen() at "/account" in Shell {
  live me = await Server.account.me()

  <title>{say(:title)}</title>
  <header>
    <h1>{say(:title)}</h1>
    <LanguageLink/>
    <button on.click={Server.sign_out("/")}>{say(:sign_out)}</button>
  </header>
  <div class="columns">
    <NameForm name={@me.name}/>
    <PasswordForm/>
  </div>
}

view NameForm(name: account.UserName) {
  var draft = Draft.of(name)

  <form
    class="card"
    edits={edit @draft}
    key="name"
    on.submit={
      await Server.account.rename(form)
      toasts.show(say(:name_changed), kind: :success)
    }
  >
    <Field
      label={say(:name)}
      hint={say(:name_hint)}
      value={edit @draft}
      required
      autocomplete="name"
    />
    <footer><button>{say(:change_name)}</button></footer>
  </form>
}

view PasswordForm() {
  <form
    class="card"
    on.submit={
      await Server.account.change_password(form)
      form.reset()
      toasts.show(say(:password_changed), kind: :success)
    }
  >
    <Field
      label={say(:old_password)}
      name="old_password"
      type="password"
      required
      autocomplete="current-password"
    />
    <Field
      label={say(:new_password)}
      name="new_password"
      type="password"
      required
      autocomplete="new-password"
    />
    <footer><button>{say(:change_password)}</button></footer>
  </form>
}

table Say          | text: Literal? {
  title            | `Your account`
  sign_out         | `Sign out`
  name             | `Name`
  name_hint        | `The rest of the circle sees this. Only stewards see your email address.`
  change_name      | `Change name`
  name_changed     | `Your name has been changed.`
  old_password     | `Current password`
  new_password     | `New password`
  change_password  | `Change password`
  password_changed | `Your password has been changed.`
}

Say is translated
