// A compact table, which gets buttons for its pages once it has more than one.
import fields
import extra/data_table

pub const usual_page_size = 200

// `cell` draws one cell, given its row, its column's field and the text that it would have.
pub view PagedTable<T: fields.Fields + Owned + Copy>(
  rows: List<T>,
  id_of: fn(T) -> Text,
  columns: [data_table.Column],
  page_size: Int,
  label: Str,
  pages_label: Str,
  empty: Str,
  cell: view(T, Text, Text) = view(_row, _field, text) { "{text}" },
) {
  var query = data_table.Query { page_size }
  live table = data_table.table(rows, id_of, columns, @query, on.query: @query = value)

  <data_table.Table table={@table} class="compact" cards={false} label={label} empty={empty}>
    view cell(row, field) { cell(row, field, @table.cell_text(row, field)) }
  </data_table.Table>
  if rows.size > page_size { <data_table.Footer table={@table} label={pages_label}/> }
}
