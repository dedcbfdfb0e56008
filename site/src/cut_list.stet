// The ordered list of a board's cuts.
import icons { Icon }
import extra/data_table { column }
import ./at_the_saw
import ./job { Part }
import ./layout { Layout }
import ./paged_table { PagedTable, usual_page_size }
import ./planning
import ./steps { steps_of, why_uncut }

// The order of the cuts matters, so they can't be sorted.
const step_columns = [
  column("number", "No.", sortable: false),
  column("in_hand", "Take", sortable: false),
  column("instruction", "Cut", sortable: false),
  column("gives", "You get", sortable: false, cell_class: "wrap"),
]

pub view Cuts() {
  plan = planning.plan else return
  layout = planning.layout else return

  <section class="panel cuts" class.stale={planning.is_stale} aria-label="Cuts">
    <header>
      <hgroup>
        <h2>"Cuts for board {layout.board.id}"</h2>
        <p>"Keep the top face up, and saw just beyond each mark."</p>
      </hgroup>
      <button class="primary" disabled={not at_the_saw.can_begin} on.click={at_the_saw.begin()}>
        <Icon name={icons.play}/>"Step through"
      </button>
    </header>
    <CutTable layout={layout} parts={plan.job.parts} key={layout.board.id}/>
  </section>
}

pub view CutTable(layout: Layout, parts: List<Part>, page_size: Int = usual_page_size) {
  live steps = steps_of(layout, parts)

  <PagedTable
    rows={@steps}
    id_of={step => "{step.number}"}
    columns={step_columns}
    page_size={page_size}
    label="Cuts for board {layout.board.id}"
    pages_label="Pages of cuts"
    empty={why_uncut(layout, parts)}
    own_text={(_, _) => none}
  />
}
