// Cutting Around Knots divides rough boards into the parts that a joiner needs.
import icons { Icon }
import widgets/dialog
import widgets/toasts
import widgets/tooltips
import ./aim
import ./at_the_saw { AtTheSaw }
import ./commands
import ./cut_list { Cuts }
import ./example
import ./icon_button { IconButton }
import ./job_menu { JobMenu }
import ./parts_list { PartsList }
import ./planning
import ./rack_list { Leftovers }
import ./sheet { Sheet }
import ./stage { Stage }
import ./verdict { Verdict }
import ./workshop

with planning.Search = planning.SearchInWorker {}

var shows_sheet = false

view Page() {
  <main on.keydown={commands.press(event)} on.pointerup={aim.note_release(event)}>
    <Masthead/>
    if workshop.is_unreadable {
      shown = if workshop.job == example.cockpit_table() { "the example" } else { "an earlier one" }
      <p class="alert warning" role="alert">
        "The job that was saved in this browser can't be read, so this is {shown}."
      </p>
    }
    if workshop.is_unsaved {
      <p class="alert danger" role="alert">
        "This browser couldn't save the job. Save it to a file, from the Job menu, before you leave."
      </p>
    }
    if planning.is_refused {
      <p class="alert danger" role="alert">
        "The search failed or broke a rule, so no plan is shown. That's a fault in this page. Undo, or any other change, tries again."
      </p>
    }
    <Stage/>
    <div class="desk">
      <div class="desk-column"><PartsList/><Leftovers/></div>
      <div class="desk-column"><Verdict/><Cuts/></div>
    </div>
    <AtTheSaw/>
    if @shows_sheet {
      <Sheet plan={planning.current_plan} on.close={@shows_sheet = false}/>
    }
    <commands.Help/>
    <dialog.ConfirmDialog/>
    <toasts.ToastList/>
    <tooltips.Tooltips/>
  </main>
}

view Masthead() {
  <header class="masthead">
    <div class="title">
      <img src="/knot.svg" alt="" width="46" height="46"/>
      <hgroup>
        <h1>"Cutting Around Knots"</h1>
        <p>
          "Paint each board's flaws and list your parts. Blemishes go only where they won't show."
        </p>
      </hgroup>
    </div>
    <div class="row actions">
      <IconButton
        label="Undo"
        icon={icons.undo_2}
        disabled={not workshop.can_undo}
        on.click={workshop.undo_change()}
      />
      <IconButton
        label="Redo"
        icon={icons.redo_2}
        disabled={not workshop.can_redo}
        on.click={workshop.redo_change()}
      />
      <IconButton
        label="How it works"
        icon={icons.circle_question_mark}
        on.click={commands.show_help()}
      />
      <JobMenu/>
      <button disabled={planning.current_plan is none} on.click={@shows_sheet = true}>
        <Icon name={icons.printer}/>"Cutting sheet"
      </button>
    </div>
  </header>
}
