// Every trip that has been recorded.
import router
import time { Date }
import extra/data_table
import ../../src/pool
import ../../src/trips
import ./layout { Shell }
import ./words

view TripsScreen() at "/trips" in Shell {
  live listed = await Server.trips.list()
  live today = await Server.pool.today()
  live columns = [
    data_table.column("date", "Day"),
    data_table.column("sort_name", "Driver", cell_class: "name-cell", also_shows: ["driver"]),
    data_table.column("passengers", "Passengers", sortable: false, cell_class: "wrap"),
    data_table.column("head_count", "Aboard"),
  ]
  live table =
    data_table.table(@listed, it => "{it.date} {it.number}", @columns, default_sort: "-date")

  fn open_day(date: Date) { router.push("/days/{date}") }

  <title>"Trips"</title>
  <main class="flow">
    <header>
      <h1>"Trips"</h1>
      <form class="row" on.submit={open_day(form)}>
        <div>
          <input
            type="date"
            name="date"
            aria-label="Day of the trip"
            value={@today}
            max="{@today}"
            required
          />
        </div>
        <button class="primary">"Record a trip"</button>
      </form>
    </header>
    <div class="row"><data_table.Search table={@table}/></div>
    <data_table.Table table={@table} label="Trips" empty="No trips have been recorded yet.">
      view cell(trip, field) {
        match field {
          "date" => <a class="row-link" href="/days/{trip.date}">{words.dated(trip.date)}</a>
          "sort_name" => "{trip.driver}"
          else => "{@table.cell_text(trip, field)}"
        }
      }
    </data_table.Table>
    <data_table.Footer table={@table}/>
  </main>
}
