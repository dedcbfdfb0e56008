// A compact table, which gets buttons for its pages once it has more than one.
import fields
import extra/data_table

pub const usual_page_size = 200

// `own_text` words a cell, given its row and its column's field, or returns none for the usual
// words.
pub view PagedTable<T: fields.Fields + Owned + Copy>(
  rows: List<T>,
  id_of: fn(T) -> Text,
  columns: [data_table.Column],
  page_size: Int,
  label: Str,
  pages_label: Str,
  empty: Str,
  own_text: fn(T, Str) -> Text?,
) {
  var query = data_table.Query { page_size }
  live table = data_table.table(rows, id_of, columns, @query, on.query: @query = value)

  <data_table.Table table={@table} class="compact" cards={false} label={label} empty={empty}>
    view cell(row, field) { "{own_text(row, field) else @table.cell_text(row, field)}" }
  </data_table.Table>
  if rows.size > page_size { <data_table.Footer table={@table} label={pages_label}/> }
}
