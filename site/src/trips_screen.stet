// Every trip that has been recorded.
import fields
import locale
import router
import text_search
import time { Date }
import extra/data_table { Query }
import ../../src/pool
import ../../src/trips { ListedTrip }
import ./layout { Shell }
import ./name_columns
import ./words

// The table searches a date without its weekday, so `shown_day` gives it that too.
data Row { trip: ListedTrip, shown_day: Text }

Row is fields.Fields

view TripsScreen() at "/trips" in Shell {
  live listed = await Server.trips.list()
  live today = await Server.pool.today()
  var query = Query {}

  // Weekdays are only searched when one is asked for, or else "Ed" would find every "Wed".
  live week = @today.through(@today.plus_days(6) else panic("the calendar goes on"))
  live asks_for_weekday =
    @week.any(day => text_search.contains(@query.search, locale.date(day, :short_weekday)))
  live rows = @listed.map(trip => Row {
    trip,
    shown_day: if @asks_for_weekday { words.dated(trip.date) } else { "" },
  })

  live columns = [
    data_table.column("trip.date", "Day", also_shows: ["shown_day"]),
    name_columns.column("trip.driver", "Driver", is_searched: true),
    data_table.column("trip.passengers", "Passengers", sortable: false, cell_class: "wrap"),
    data_table.column("trip.head_count", "Aboard"),
  ]
  live table = data_table.table(
    @rows,
    it => "{it.trip.date} {it.trip.number}",
    @columns,
    @query,
    default_sort: "-trip.date",
    on.query: @query = value,
  )

  fn open_day(date: Date) { router.push("/days/{date}") }

  <title>"Trips"</title>
  <main class="flow">
    <header>
      <h1>"Trips"</h1>
      <form class="row" on.submit={open_day(form)}>
        <div>
          <input
            type="date"
            name="date"
            aria-label="Day of the trip"
            value={@today}
            max="{@today}"
            required
          />
        </div>
        <button class="primary">"Record a trip"</button>
      </form>
    </header>
    <div class="row"><data_table.Search table={@table}/></div>
    <data_table.Table table={@table} label="Trips" empty="No trips have been recorded yet.">
      view cell(row, field) {
        trip = row.trip
        match name_columns.field_of(field) {
          "trip.date" => <a class="row-link" href="/days/{trip.date}">{words.dated(trip.date)}</a>
          "trip.driver" => "{trip.driver.text}"
          else => "{@table.cell_text(row, field)}"
        }
      }
    </data_table.Table>
    <data_table.Footer table={@table}/>
  </main>
}
