// The members who have been on the most winning trails.
import avatar { Avatar }
import extra/data_table
import ../../src/records
import ./layout { Shell }
import ./wording { dollars }

view FindersScreen() at "/finders" in Shell {
  live finders = await Server.records.top_finders()
  live columns = [
    data_table.column("name", "Finder", cell_class: "wrap"),
    data_table.column("trails", "Trails"),
    data_table.column("earned", "Earned"),
  ]
  live table = data_table.table(@finders, finder => finder.id, @columns)

  <title>"Top finders"</title>
  <main class="flow narrow">
    <hgroup>
      <h1>"Top finders"</h1>
      <p>"The members who have been on the most winning trails."</p>
    </hgroup>
    <div class="card">
      <data_table.Table
        table={@table}
        label="Top finders"
        cards={false}
        empty="Nothing has been found yet."
      >
        view cell(finder, field) {
          match field {
            "name" => <span class="finder">
              <Avatar name={finder.name} class="wide-only"/><strong>{finder.name}</strong>
            </span>
            "trails" => "{finder.trails}"
            else => "{dollars(finder.earned)}"
          }
        }
      </data_table.Table>
    </div>
  </main>
}
