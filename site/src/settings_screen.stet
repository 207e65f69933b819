// The carpool's settings. For anyone but a coordinator, the list of time zones is refused.
import editing { Draft }
import locale
import text_search
import widgets/combobox
import widgets/toasts
import ../../src/pool
import ./layout { Field, Shell }

view SettingsScreen() at "/settings" in Shell {
  live settings = await Server.pool.details()
  live zones = await Server.pool.time_zones()
  live today = await Server.pool.today()
  var draft = Draft.of(@settings)

  <title>"Settings"</title>
  <main class="flow narrow">
    <h1>"Settings"</h1>
    <form
      class="card"
      edits={edit @draft}
      key={1}
      on.submit={
        await Server.pool.update(form)
        toasts.show("Saved", kind: :success)
      }
    >
      <Field label="Name of the carpool" value={edit @draft.name} required/>
      <ZoneField zone={edit @draft.time_zone} zones={@zones}/>
      <p class="muted">"In the saved time zone, today is {locale.date(@today, :full)}."</p>
      <label>
        <input type="checkbox" role="switch" checked={edit @draft.has_weekends}/>
        "We ride on weekends too"
      </label>
      <footer><button class="primary">"Save"</button></footer>
    </form>
  </main>
}

view ZoneField(edit zone: Draft<Text>, zones: List<Text>) {
  live typed = @zone.text().replace(" ", "_")
  live matches = zones.filter(name => text_search.contains(name, @typed))

  <div class="stack tight">
    <label for="time-zone">"Time zone"</label>
    <combobox.Combobox
      id="time-zone"
      placeholder="Type the nearest large city"
      text={@zone.text()}
      options={@matches}
      mode={:auto_highlight}
      no_options="No time zone has that name."
      on.input={@zone.set(value)}
      on.pick={@zone.set(value)}
    >
      view row(name) { {name} }
    </combobox.Combobox>
  </div>
}
