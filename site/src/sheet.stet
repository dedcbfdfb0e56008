// The whole plan as one document, to print and take to the saw.
import icons { Icon }
import widgets/dialog
import ./board { Face }
import ./job { Part }
import ./layout { Layout }
import ./lists { CutTable, LeftoverTable }
import ./marks { Legend, Marks }
import ./plan { Plan }
import ./verdict { Account, Shortages }
import ./wood { Wood }
import ./words { mm, size_of }

// Paper has no button for the next page, so a list's first page has to hold all of it.
const all_rows = 1_000_000

// There's no plan while a change from another tab is being planned.
pub view Sheet(plan: Plan?, on.close) {
  <dialog.Dialog class="sheet light" aria-label="Cutting sheet" on.close={on.close()}>
    <header>
      <hgroup>
        <h2>"Cutting sheet"</h2>
        <p>
          if plan is some(it) {
            "{it.first.first_label}, with a {mm(it.job.shop.kerf)} mm kerf. Keep the top face up, and saw just beyond each mark."
          } else {
            "The job has changed, and there's no plan for it yet."
          }
        </p>
      </hgroup>
      <div class="buttons">
        <button class="primary" disabled={plan is none} on.click={Window.print()}>
          <Icon name={icons.printer}/>"Print"
        </button>
        <button class="ghost icon" aria-label="Close" on.click={on.close()}>
          <Icon name={icons.x}/>
        </button>
      </div>
    </header>
    if plan is some(it) { <Contents plan={it}/> }
  </dialog.Dialog>
}

view Contents(plan: Plan) {
  <Shortages plan={plan}/>
  <Legend/>
  for layout in plan.layouts key layout.board.id {
    if layout.is_opened() { <MarkedBoard layout={layout} parts={plan.job.parts}/> }
  }
  <section class="rack-list">
    <h3>"Back on the rack"</h3>
    <LeftoverTable layouts={plan.layouts} page_size={all_rows}/>
  </section>
}

view MarkedBoard(layout: Layout, parts: List<Part>) {
  live board = layout.board

  <section class="marked-board">
    <div class="drawings">
      <h3>"Board {@board.id}, {size_of(@board.rect())} mm, {@board.thickness} thick"</h3>
      for face in Face.all {
        <figure style.--length={@board.length} style.--width={@board.width}>
          <figcaption>
            if face is :top {
              "Top face, with the far edge at the top"
            } else {
              "Underside, rolled over toward you"
            }
          </figcaption>
          <div class="drawing">
            <Wood board={@board} face={face}/><Marks layout={layout} face={face}/>
          </div>
        </figure>
      }
    </div>
    <CutTable layout={layout} parts={parts} page_size={all_rows}/>
    <Account layout={layout}/>
  </section>
}
