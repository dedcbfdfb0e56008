// The list of the leftovers that go back on the rack.
import fields
import extra/data_table { column }
import ./geometry { Mm }
import ./paged_table { PagedTable, usual_page_size }
import ./plan { Plan }
import ./planning
import ./rack { numbered_rack }
import ./words { mm }

data LeftoverRow {
  id: Int,
  board: Int,
  length: Mm,
  width: Mm,
  thickness: Int,
  condition: Text,
  new_number: Int?,
}

LeftoverRow is fields.Fields

pub const about_new_numbers = "A piece gets its new number in a job from the leftovers."

const leftover_columns = [
  column("board", "Board"),
  column("length", "Length"),
  column("width", "Width"),
  column("thickness", "Thickness"),
  column("condition", "Condition"),
  column("new_number", "New number"),
]

fn rows_of(plan: Plan) -> List<LeftoverRow> {
  var rows = List<LeftoverRow>()
  for id, piece in numbered_rack(plan) {
    leftover = piece.leftover
    board = plan.layouts[leftover.source].board
    rows.push(LeftoverRow {
      id,
      board: board.id,
      length: leftover.rect.length(),
      width: leftover.rect.width(),
      thickness: board.thickness,
      condition: leftover.grade.label,
      new_number: piece.number,
    })
  }

  rows
}

pub view Leftovers() {
  plan = planning.plan else return

  <section class="panel leftovers" class.stale={planning.is_stale} aria-label="Leftovers">
    <header>
      <hgroup>
        <h2>"Back on the rack"</h2>
        <p>"The usable leftovers from all the boards. {about_new_numbers}"</p>
      </hgroup>
    </header>
    <LeftoverTable plan={plan}/>
  </section>
}

pub view LeftoverTable(plan: Plan, page_size: Int = usual_page_size) {
  live rows = rows_of(plan)

  <PagedTable
    rows={@rows}
    id_of={row => "{row.id}"}
    columns={leftover_columns}
    page_size={page_size}
    label="Leftovers"
    pages_label="Pages of leftovers"
    empty="Nothing that's left is worth keeping."
    own_text={own_text_of}
  />
}

fn own_text_of(row: LeftoverRow, field: Str) -> Text? {
  match field {
    "length" => mm(row.length)
    "width" => mm(row.width)
    "new_number" if row.new_number is none => "Not taken"
    else => none
  }
}
