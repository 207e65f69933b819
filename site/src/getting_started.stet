// What a newcomer, or the coordinator of a new carpool, still has to do.
import locale
import ../../src/profile { Me }
import ./profile_form { ProfileForm }

pub view GettingStarted(me: Me, time_zone: Str) {
  var is_device_in_utc = locale.utc_offset(Clock.now()) == 0s

  if me.is_coordinator and time_zone == "UTC" and not @is_device_in_utc {
    <p class="alert warning">
      <span>
        "The carpool's day changes at midnight UTC. " <a href="/settings">"Set your time zone"</a>
        ", so that “today” is the same as yours."
      </span>
    </p>
  }
  if me.profile.seats is none {
    <div class="card stack">
      <hgroup>
        <h2>"Do you have a car?"</h2>
        <p>"You're never suggested with more passengers than fit in it."</p>
      </hgroup>
      <ProfileForm profile={me.profile}/>
    </div>
  }
}
