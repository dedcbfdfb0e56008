// The ordered list of a board's cuts, and the list of leftovers.
import fields
import icons { Icon }
import extra/data_table { column }
import ./at_the_saw
import ./geometry { Mm }
import ./job { Part }
import ./layout { Layout }
import ./plan { Plan }
import ./planning
import ./rack { numbered_rack }
import ./steps { steps_of, why_uncut }
import ./words { mm }

const usual_page_size = 200

// The order of the cuts matters, so they can't be sorted.
const step_columns = [
  column("number", "No.", sortable: false),
  column("in_hand", "Take", sortable: false),
  column("instruction", "Cut", sortable: false),
  column("gives", "You get", sortable: false, cell_class: "wrap"),
]

pub view Cuts() {
  plan = planning.plan else return
  layout = planning.layout else return

  <section class="panel cuts" class.stale={planning.is_stale} aria-label="Cuts">
    <header>
      <hgroup>
        <h2>"Cuts for board {layout.board.id}"</h2>
        <p>"Keep the top face up, and saw just beyond each mark."</p>
      </hgroup>
      <button class="primary" disabled={not at_the_saw.can_begin} on.click={at_the_saw.begin()}>
        <Icon name={icons.play}/>"Step through"
      </button>
    </header>
    <CutTable layout={layout} parts={plan.job.parts} key={layout.board.id}/>
  </section>
}

pub view CutTable(layout: Layout, parts: List<Part>, page_size: Int = usual_page_size) {
  var query = data_table.Query { page_size }
  live steps = steps_of(layout, parts)
  live table = data_table.table(
    @steps,
    step => "{step.number}",
    step_columns,
    @query,
    on.query: @query = value,
  )

  <data_table.Table
    table={@table}
    class="compact"
    cards={false}
    label="Cuts for board {layout.board.id}"
    empty={why_uncut(layout, parts)}
  />
  if @steps.size > page_size { <data_table.Footer table={@table} label="Pages of cuts"/> }
}

data LeftoverRow {
  id: Int,
  board: Int,
  length: Mm,
  width: Mm,
  thickness: Int,
  condition: Text,
  new_number: Int?,
}

LeftoverRow is fields.Fields

pub const about_new_numbers = "A piece gets its new number in a job from the leftovers."

const leftover_columns = [
  column("board", "Board"),
  column("length", "Length"),
  column("width", "Width"),
  column("thickness", "Thickness"),
  column("condition", "Condition"),
  column("new_number", "New number"),
]

fn rows_of(plan: Plan) -> List<LeftoverRow> {
  var rows = List<LeftoverRow>()
  for id, piece in numbered_rack(plan) {
    leftover = piece.leftover
    board = plan.layouts[leftover.source].board
    rows.push(LeftoverRow {
      id,
      board: board.id,
      length: leftover.rect.length(),
      width: leftover.rect.width(),
      thickness: board.thickness,
      condition: leftover.grade.label,
      new_number: piece.number,
    })
  }

  rows
}

pub view Leftovers() {
  plan = planning.plan else return

  <section class="panel leftovers" class.stale={planning.is_stale} aria-label="Leftovers">
    <header>
      <hgroup>
        <h2>"Back on the rack"</h2>
        <p>"The usable leftovers from all the boards. {about_new_numbers}"</p>
      </hgroup>
    </header>
    <LeftoverTable plan={plan}/>
  </section>
}

pub view LeftoverTable(plan: Plan, page_size: Int = usual_page_size) {
  var query = data_table.Query { page_size }
  live rows = rows_of(plan)
  live table =
    data_table.table(@rows, row => "{row.id}", leftover_columns, @query, on.query: @query = value)

  <data_table.Table
    table={@table}
    class="compact"
    label="Leftovers"
    cards={false}
    empty="Nothing that's left is worth keeping."
  >
    view cell(row, field) {
      match field {
        "length" => "{mm(row.length)}"
        "width" => "{mm(row.width)}"
        "new_number" if row.new_number is none => "Not taken"
        else => "{@table.cell_text(row, field)}"
      }
    }
  </data_table.Table>
  if @rows.size > page_size {
    <data_table.Footer table={@table} label="Pages of leftovers"/>
  }
}
