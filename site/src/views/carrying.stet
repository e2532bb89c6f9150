// What each piece weighs, and which ones need a second person.
import extra/data_table { Query, column }
import ../rules/piece_list { piece_rows }
import ../rules/pieces { most_pieces }
import ../rules/plan { Plan }
import ../rules/plywood { most_grams_for_one, weight_text }
import ./drawing { Tag }

pub view Carrying(plan: Plan) {
  // One long page has all its rows on paper, where an unpaged table has only those in view.
  var query = Query { page_size: most_pieces }
  live rows = piece_rows(plan)
  live columns = [
    column("label", "Piece"),
    column("opening", "Goes on", cell_class: "wrap"),
    column("size", "Width × height", sortable: false),
    column("sheet", "From sheet"),
    column("grams", "Weight"),
  ]
  live table = data_table.table(@rows, row => row.label, @columns, @query, on.query: @query = value)
  units = plan.job.units

  <p class="muted">
    "These are typical weights for dry plywood, rounded up. Get help with anything over "
    "{weight_text(most_grams_for_one, units)}, and with any large piece once the wind is up."
  </p>
  <div class="card">
    <data_table.Table table={@table} label="Pieces">
      view cell(row, field) {
        match field {
          "label" => <Tag label={row.label} opening_id={row.opening_id}/>
          "grams" => {
            if row.grams > most_grams_for_one { <span class="badge warning">"Two people"</span>" " }
            <strong>{weight_text(row.grams, units)}</strong>
          }
          else => "{@table.cell_text(row, field)}"
        }
      }
    </data_table.Table>
  </div>
}
