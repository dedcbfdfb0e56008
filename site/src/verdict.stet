// The two plans side by side, the parts that don't fit, and where a board's cells go.
import icons { Icon }
import ./geometry { SquareMm }
import ./layout { Layout, Tally }
import ./plan { Plan }
import ./planning
import ./words { percent, square_mm }

pub view Verdict() {
  <section class="panel" class.stale={planning.is_stale} aria-label="Plan">
    <header>
      <h2>"The plan"</h2>
      <Status/>
    </header>
    <div class="ways" role="group" aria-label="Which way to cut first">
      for plan in planning.plans key plan.first { <Way plan={plan}/> }
    </div>
    if planning.plan is some(plan) { <Shortages plan={plan}/> }
    if planning.layout is some(layout) { <Account layout={layout}/> }
  </section>
}

view Status() {
  <p class="outcome" role="status">
    if planning.is_refused {
      <span class="status danger">"No plan"</span>
    } else if planning.current_plan is some(plan) {
      missing = plan.parts_missing()
      if missing > 0 {
        <span class="status danger">"{missing.with_noun("part", "parts")} left out"</span>
      } else if plan.parts_wanted() > 0 {
        <span class="status success">"Every part fits"</span>
      }
    } else {
      <span class="muted">"Trying it both ways…"</span>
    }
  </p>
}

view Way(plan: Plan) {
  live tally = plan.tally()
  live is_better = planning.plans.any(other => plan.is_better_than(other))

  <button
    class="plain way {plan.first.name}"
    aria-pressed={planning.plan?.first == plan.first}
    on.click={planning.choose(plan.first)}
  >
    <span class="way-title">
      <Icon name={if plan.first is :rip { icons.rows_3 } else { icons.columns_3 }}/>
      <b>{plan.first.first_label}</b>
      if @is_better { <span class="badge success">"Better"</span> }
    </span>
    <Bar tally={@tally}/>
    <span class="figures">
      "{plan.parts_cut()} of {plan.parts_wanted().with_noun("part", "parts")} in {plan.cut_count().with_noun("cut", "cuts")}"
    </span>
    <span class="opens">
      "Opens {plan.boards_opened()} of {plan.layouts.size.with_noun("board", "boards")}"
    </span>
    <small class="figures">
      "{percent(@tally.leftovers, @tally.total())} left over, {percent(@tally.sawdust + @tally.waste, @tally.total())} lost"
    </small>
  </button>
}

pub view Shortages(plan: Plan) {
  live short = plan.job.parts.filter(part => plan.cut_of(part) < part.quantity)

  if not @short.is_empty() {
    <ul class="shortages" aria-label="Parts that are left out">
      for part in @short {
        <li>
          <b>"{part.name}: {part.quantity - plan.cut_of(part)} of {part.quantity} left out. "</b>
          obstacle = planning.obstacles.get(part.id)
          if obstacle is some(:other_parts) and planning.roomy is some(way) {
            "{way.first_label} has room."
          } else {
            {obstacle?.advice(part, plan.job.shop.allowances) else ""}
          }
        </li>
      }
    </ul>
  }
}

table Share | label: Str {
  parts     | "Parts"
  leftovers | "Leftovers"
  sawdust   | "Sawdust"
  waste     | "Waste"
}

fn Share.of(self, tally: Tally) -> SquareMm {
  match self {
    :parts => tally.parts
    :leftovers => tally.leftovers
    :sawdust => tally.sawdust
    :waste => tally.waste
  }
}

view Bar(tally: Tally) {
  <span class="bar" aria-hidden="true">
    for share in Share.all {
      <span data-share={share} style.flex-grow={F64(share.of(tally))}></span>
    }
  </span>
}

pub view Account(layout: Layout) {
  live tally = layout.tally()

  <div class="account">
    <h3>"Where board {layout.board.id} goes"</h3>
    <Bar tally={@tally}/>
    <dl>
      for share in Share.all {
        <div>
          <dt><span class="part-dot" data-share={share}></span>{share.label}</dt>
          <dd>
            "{square_mm(share.of(@tally))} "
            <small>{percent(share.of(@tally), @tally.total())}</small>
          </dd>
        </div>
      }
    </dl>
    <p class="muted">
      "That makes {square_mm(@tally.total())} cells of 1 mm², which is all of its {layout.board.length} × {layout.board.width}."
    </p>
  </div>
}
