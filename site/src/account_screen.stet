// A member's own name, car and password.
import ../../src/account
import ../../src/profile
import ./layout { Field, Shell }
import ./profile_form { ProfileForm }

view AccountScreen() at "/account" in Shell {
  live me = await Server.profile.me()

  <title>"Your car and account"</title>
  <main class="flow narrow">
    <h1>"Your car and account"</h1>
    <div class="card"><ProfileForm profile={@me.profile}/></div>
    <h2>"Password"</h2>
    <PasswordForm/>
  </main>
}

view PasswordForm() {
  var is_changed = false

  <form
    class="card"
    on.submit={
      @is_changed = false
      await Server.account.change_password(form)
      form.reset()
      @is_changed = true
    }
  >
    <Field
      label="Current password"
      name="old_password"
      type="password"
      required
      autocomplete="current-password"
    />
    <Field
      label="New password"
      name="new_password"
      type="password"
      required
      autocomplete="new-password"
    />
    <button class="primary">"Change password"</button>
    <p role="status">
      if @is_changed { "Your password has been changed." }
    </p>
  </form>
}
