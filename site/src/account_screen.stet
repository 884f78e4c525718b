// A relative's own details and password.
import editing { Draft }
import widgets/toasts
import ../../src/account { Profile }
import ./layout { Field, Shell }

view AccountScreen() at "/account" in Shell {
  live me = await Server.account.me()

  <title>"Your details"</title>
  <h1>"Your details"</h1>
  <div class="columns top">
    <ProfileForm profile={@me.profile}/>
    <PasswordForm/>
  </div>
}

view ProfileForm(profile: Profile) {
  var draft = Draft.of(profile)

  <form
    class="card"
    edits={edit @draft}
    key={1}
    on.submit={
      await Server.account.set_profile(form)
      toasts.show("Your details have been saved.", kind: :success)
    }
  >
    <h2>"Introduce yourself"</h2>
    <Field label="Your name" value={edit @draft.name} required autocomplete="name"/>
    <Field
      label="A line about you"
      hint="The whole family sees this. Say whose child you are, or where you live."
      value={edit @draft.about}
    />
    <Field
      label="How to reach you"
      hint="Only your teammates and the organizers see this. Give a number, and a good time to call."
      value={edit @draft.contact}
    />
    <footer><button class="primary">"Save"</button></footer>
  </form>
}

view PasswordForm() {
  <form
    class="card"
    on.submit={
      await Server.account.change_password(form)
      form.reset()
      toasts.show("Your password has been changed.", kind: :success)
    }
  >
    <h2>"Your password"</h2>
    <Field
      label="Current password"
      name="old_password"
      type="password"
      required
      autocomplete="current-password"
    />
    <Field
      label="New password"
      name="new_password"
      type="password"
      required
      autocomplete="new-password"
    />
    <footer><button>"Change password"</button></footer>
  </form>
}
