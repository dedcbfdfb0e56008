// Cutting Around Knots divides rough boards into the parts that a joiner needs.
import icons { Icon }
import widgets/toasts
import widgets/tooltips
import ./at_the_saw { AtTheSaw }
import ./job_menu { JobMenu }
import ./lists { Cuts, Leftovers }
import ./parts_list { PartsList }
import ./planning
import ./sheet { Sheet }
import ./stage { Stage }
import ./verdict { Verdict }
import ./workshop

view Page() {
  var shows_sheet = false

  <main>
    <header class="masthead">
      <hgroup>
        <h1>"Cutting Around Knots"</h1>
        <p>
          "Paint each board's flaws and list your parts. Blemishes go only where they won't show."
        </p>
      </hgroup>
      <div class="row actions">
        <button
          class="ghost icon"
          aria-label="Undo"
          data-tip="Undo"
          disabled={not workshop.can_undo}
          on.click={workshop.undo_change()}
        >
          <Icon name={icons.undo_2}/>
        </button>
        <button
          class="ghost icon"
          aria-label="Redo"
          data-tip="Redo"
          disabled={not workshop.can_redo}
          on.click={workshop.redo_change()}
        >
          <Icon name={icons.redo_2}/>
        </button>
        <JobMenu/>
        <button disabled={planning.is_stale} on.click={@shows_sheet = true}>
          <Icon name={icons.printer}/>"Cutting sheet"
        </button>
      </div>
    </header>
    if workshop.is_unreadable {
      <p class="alert warning" role="alert">
        "The job that was saved in this browser can't be read, so this is the example."
      </p>
    }
    <Stage/>
    <div class="desk">
      <div class="desk-column"><PartsList/><Leftovers/></div>
      <div class="desk-column"><Verdict/><Cuts/></div>
    </div>
    <AtTheSaw/>
    if @shows_sheet and planning.plan is some(plan) {
      <Sheet plan={plan} on.close={@shows_sheet = false}/>
    }
    <toasts.ToastList/>
    <tooltips.Tooltips/>
  </main>
}
