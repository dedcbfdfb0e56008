// The whole plan as one document, to print and take to the saw.
import fields
import icons { Icon }
import extra/data_table { column }
import widgets/dialog
import ./board { Face }
import ./cut_list { CutTable }
import ./icon_button { CloseButton }
import ./job { Part }
import ./layout { Layout }
import ./marks { Legend, Marks }
import ./plan { Plan }
import ./rack_list { LeftoverTable, about_new_numbers }
import ./verdict { Account, Shortages }
import ./wood { Wood }
import ./words { blank_size_of, finished_size_of, mm, size_of }

// Paper has no button for the next page, so a list's first page has to hold all of it.
const all_rows = 1_000_000

// There's no plan while a change from another tab is being planned.
pub view Sheet(plan: Plan?, on.close) {
  <dialog.Dialog class="sheet light" aria-label="Cutting sheet" on.close={on.close()}>
    <header>
      <hgroup>
        <h2>"Cutting sheet"</h2>
        <p>
          if plan is some(it) {
            "{it.first.first_label}, with a {mm(it.job.shop.kerf)} mm kerf. Keep the top face up, and saw just beyond each mark."
          } else {
            "The job has changed, and there's no plan for it yet."
          }
        </p>
      </hgroup>
      <div class="buttons">
        <button class="primary" disabled={plan is none} on.click={Window.print()}>
          <Icon name={icons.printer}/>"Print"
        </button>
        <CloseButton on.close={on.close()}/>
      </div>
    </header>
    if plan is some(it) { <Contents plan={it}/> }
  </dialog.Dialog>
}

view Contents(plan: Plan) {
  <Shortages plan={plan}/>
  <Blanks plan={plan}/>
  <Legend allowances={plan.job.shop.allowances}/>
  for layout in plan.layouts key layout.board.id {
    if layout.is_opened() { <MarkedBoard layout={layout} parts={plan.job.parts}/> }
  }
  <section class="rack-list">
    <h3>"Back on the rack"</h3>
    <p>{about_new_numbers}</p>
    <LeftoverTable plan={plan} page_size={all_rows}/>
  </section>
}

const blank_columns = [
  column("name", "Part", sortable: false, cell_class: "wrap"),
  column("cut", "Cut", sortable: false),
  column("finished", "Finished size", sortable: false),
  column("blank", "Blank", sortable: false),
  column("board", "Board thickness", sortable: false),
]

data Blank { id: Int, name: Text, cut: Text, finished: Text, blank: Text, board: Text }
Blank is fields.Fields

fn blanks_of(plan: Plan) -> List<Blank> {
  allowances = plan.job.shop.allowances
  plan.job.parts.map(part => Blank {
    id: part.id,
    name: part.name,
    cut: "{plan.cut_of(part)} of {part.quantity}",
    finished: finished_size_of(part),
    blank: blank_size_of(part, allowances),
    board: if allowances.least_thickness(part) is some(least) { "{least} or more" } else { "Any" },
  })
}

view Blanks(plan: Plan) {
  live allowances = plan.job.shop.allowances
  live rows = blanks_of(plan)
  live table = data_table.table(@rows, row => "{row.id}", blank_columns, data_table.Query {
    page_size: all_rows,
  })

  <section class="blanks">
    <h3>"Blanks"</h3>
    <p>
      "The allowances are {@allowances.end} mm at each end, {@allowances.edge} mm on each edge, {@allowances.face} mm on each face and {@allowances.split} mm past a split."
      " Trim both ends of a blank equally, and both edges, since the finished part lies exactly in its middle."
    </p>
    <data_table.Table
      table={@table}
      class="compact"
      label="Blanks"
      cards={false}
      empty="No parts are listed."
    />
  </section>
}

view MarkedBoard(layout: Layout, parts: List<Part>) {
  live board = layout.board

  <section class="marked-board">
    <div class="drawings">
      <h3>"Board {@board.id}, {size_of(@board.rect())} mm, {@board.thickness} thick"</h3>
      for face in Face.all {
        <figure style.--length={@board.length} style.--width={@board.width}>
          <figcaption>
            if face is :top {
              "Top face, with the far edge at the top"
            } else {
              "Underside, rolled over toward you"
            }
          </figcaption>
          <div class="drawing">
            <Wood board={@board} face={face} run_on={layout.shop.allowances.split}/>
            <Marks layout={layout} face={face}/>
          </div>
        </figure>
      }
    </div>
    <CutTable layout={layout} parts={parts} page_size={all_rows}/>
    <Account layout={layout}/>
  </section>
}
