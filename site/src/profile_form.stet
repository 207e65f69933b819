import editing { Draft }
import widgets/toasts
import ../../share/units { max_seats }
import ../../src/profile { Profile }
import ./layout { Field }

pub view ProfileForm(profile: Profile) {
  var draft = Draft.of(profile)

  <form
    class="inline-form"
    edits={edit @draft}
    key={1}
    on.submit={
      await Server.profile.update(form)
      toasts.show("Saved", kind: :success)
    }
  >
    <Field label="Your name" value={edit @draft.name} required autocomplete="name"/>
    <div>
      <label>
        "Your car"
        <select value={edit @draft.seats} required>
          <option value="">"Choose…"</option>
          <option value="0">"I have no car"</option>
          for seats in 2..=max_seats {
            <option value="{seats}">"{seats} seats, counting mine"</option>
          }
        </select>
      </label>
    </div>
    <button class="primary">"Save"</button>
  </form>
}
