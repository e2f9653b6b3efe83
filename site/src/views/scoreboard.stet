// How everyone is doing on this basket. It appears once there's someone to compete with.
import fields
import extra/data_table
import ../rules/standings { Standing, standings }
import ../shop

data Row { number: Int, baker: Text, loaf: Text, basket: Text }
Row is fields.Fields

fn row_of(number: Int, standing: Standing, position: Int) -> Row {
  name = if standing.has_knife { "{standing.name} (you)" } else { standing.name }
  loaf = standing.errors.get(position).map(error => "{error} g") else "–"
  total = "{standing.errors.sum()} g"
  match standing.place {
    some(place) => Row { number, baker: "{place}. {name}", loaf, basket: total }
    none => Row { number, baker: name, loaf, basket: "{total} so far" }
  }
}

pub view Scoreboard() {
  live ranked = standings(shop.book, shop.code, shop.jobs)
  live rows = List.filled_by(@ranked.size, index => row_of(index, @ranked[index], shop.position))
  live columns = [
    data_table.column("baker", "Lowest wins", sortable: false),
    data_table.column("loaf", "This loaf", sortable: false, numeric: true),
    data_table.column("basket", "Basket", sortable: false, numeric: true),
  ].filter(column => column.field != "loaf" or shop.position < shop.jobs.size)
  live table = data_table.table(@rows, row => "{row.number}", @columns)

  if @ranked.size > 1 {
    <section class="paper scoreboard">
      <data_table.Table table={@table} label="Scoreboard" cards={false}/>
      if @table.page_count > 1 { <data_table.Footer table={@table}/> }
    </section>
  }
}
