// Everyone's balances, and one person's statement.
import avatar { Avatar }
import locale
import extra/data_table
import ../../share/units { points_per_trip }
import ../../src/balances { Standing }
import ./amount { Amount }
import ./layout { Shell }
import ./name_columns
import ./words

view BalancesScreen() at "/balances" in Shell {
  live standings = await Server.balances.list()
  live widest = max(points_per_trip, @standings.map(it => it.balance.abs()).max() else 0)
  live columns = [
    name_columns.column("bare_name", "Name"),
    data_table.column("balance", "Balance", cell_class: "card-top"),
    data_table.column("bar", "Behind or ahead", cell_class: "bar-cell", has_data: false),
    data_table.column("drove", "Drove"),
    data_table.column("rode", "Rode along"),
    data_table.column("last_drove", "Last drove"),
  ]
  live table = data_table.table(@standings, it => it.id, @columns, default_sort: "balance")

  <title>"Balances"</title>
  <main class="flow">
    <hgroup>
      <h1>"Balances"</h1>
      <p>
        "Counted in trips. Everyone aboard owes an equal part of one, and its driver earns all of it."
      </p>
    </hgroup>
    <data_table.Table table={@table} label="Balances" class="standings">
      view cell(standing, field) {
        match name_columns.field_of(field) {
          "bare_name" => <Who standing={standing}/>
          "balance" => <Amount points={standing.balance}/>
          "bar" => <Bar points={standing.balance} widest={@widest}/>
          "last_drove" => <LastDrive standing={standing}/>
          else => "{@table.cell_text(standing, field)}"
        }
      }
    </data_table.Table>
    <data_table.Footer table={@table}/>
    <p class="muted total">
      "Together they come to " <Amount points={@standings.sum(it => it.balance)}/>
      ". The ledger is exact, and only rounds what it shows."
    </p>
  </main>
}

view Who(standing: Standing) {
  <div class="who">
    <Avatar name={standing.bare_name.text}/>
    <div>
      <a class="row-link" href="/balances/{standing.id}">{standing.bare_name.text}</a>
      <small>
        if standing.has_left { "Has left" } else { {words.car(standing.seats)} }
      </small>
    </div>
  </div>
}

view LastDrive(standing: Standing) {
  if standing.last_drove is some(date) { {locale.date(date)} } else { "Never" }
}

// It grows from the middle, and fills its half at `widest`.
view Bar(points: Int, widest: Int) {
  <div class="track" aria-hidden="true">
    <span
      class={if points < 0 { "bar behind" } else { "bar ahead" }}
      style.width="{points.abs() * 50 / widest}%"
    ></span>
  </div>
}

view StatementScreen(id: Text) at "/balances/{id}" in Shell {
  live statement = await Server.balances.statement(id)
  live standing = @statement.standing
  live columns = [
    data_table.column("date", "Day"),
    name_columns.column("driver", "Driver"),
    data_table.column("head_count", "Aboard"),
    data_table.column("change", "Change", cell_class: "card-top"),
    data_table.column("balance", "Balance after"),
  ]
  live table =
    data_table.table(@statement.entries, it => "{it.date}", @columns, default_sort: "-date")

  <title>{@statement.name.shown()}</title>
  <main class="flow">
    <h1>{@statement.name.shown()}</h1>
    <dl class="stats">
      <div><dt>"Balance, in trips"</dt><dd><Amount points={@standing.balance}/></dd></div>
      <div><dt>"Drove"</dt><dd>"{@standing.drove}"</dd></div>
      <div><dt>"Rode along"</dt><dd>"{@standing.rode}"</dd></div>
      <div><dt>"Last drove"</dt><dd><LastDrive standing={@standing}/></dd></div>
    </dl>
    <data_table.Table table={@table} label="Trips" empty="No trips yet.">
      view cell(entry, field) {
        match name_columns.field_of(field) {
          "date" => <a class="row-link" href="/days/{entry.date}">{words.dated(entry.date)}</a>
          "driver" => "{entry.driver.text}"
          "change" => <Amount points={entry.change}/>
          "balance" => <Amount points={entry.balance}/>
          else => "{@table.cell_text(entry, field)}"
        }
      }
    </data_table.Table>
    <data_table.Footer table={@table}/>
  </main>
}
