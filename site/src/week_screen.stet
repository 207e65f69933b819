// The first screen.
import ../../src/profile
import ./layout { Shell }
import ./profile_form { ProfileForm }

view WeekScreen() at "/" in Shell {
  live me = await Server.profile.me()

  <main class="flow">
    if @me.profile.seats is none {
      <div class="card stack">
        <hgroup>
          <h2>"Do you have a car?"</h2>
          <p>"You're only suggested as the driver on days when everyone fits in it."</p>
        </hgroup>
        <ProfileForm profile={@me.profile}/>
      </div>
    }
  </main>
}
