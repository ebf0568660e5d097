// The table of how many agendas each dinner wins.
import extra/data_table { column }
import ./dishes { Tag, color_of }
import ./evening
import ./odds { Standing, standings }

pub view OddsTable() {
  live rows = standings(evening.party)
  live total = @rows.sum(standing => standing.agendas_won)
  live columns = [
    column("dinner", "Dinner"),
    column("first_choices", "Ranked first", numeric: true),
    column("rivals_beaten", "Rivals beaten", numeric: true),
    column("agendas_won", "Agendas won", numeric: true),
  ]
  live table =
    data_table.table(@rows, standing => standing.dinner, @columns, default_sort: "-agendas_won")

  <section class="panel odds">
    <hgroup>
      <h2>"How much does the order matter?"</h2>
      <p>"These dinners can be put in {@total.with_commas()} orders. Here's who wins them."</p>
    </hgroup>
    <data_table.Table table={@table} label="Agendas won by each dinner">
      view cell(standing, field) {
        match field {
          "dinner" => <Tag dinner={standing.dinner}/>
          "agendas_won" => <Share standing={standing} total={@total}/>
          else => "{@table.cell_text(standing, field)}"
        }
      }
    </data_table.Table>
  </section>
}

view Share(standing: Standing, total: Int) {
  <span class="share dish-{color_of(standing.dinner)}">
    <span class="track">
      <span class="bar" style.width="{(100 * standing.agendas_won).ceil_div(total)}%"></span>
    </span>
    <span>{standing.agendas_won.with_commas()}</span>
  </span>
}
