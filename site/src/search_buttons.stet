// The buttons that fill or rearrange the whole board.
import icons { Icon }
import widgets/toasts
import ./analysis
import ./plan { Plan }
import ./screens
import ./search { Goal, Search, rounds }
import ./study

var rounds_done = 0
var best_imbalance = 0

live gaps = study.plan.empty_slots().size

action arrange(goal: Goal) {
  skip if running

  (start, imbalance_before) = (copy study.plan, analysis.balance.imbalance())
  var running = Search(start, goal, Random.below(1_000_000_000))
  while not running.is_done() {
    (@rounds_done, @best_imbalance) = (running.rounds_done, running.best_imbalance)
    _ = await Window.next_frame()
    if reason_to_stop(start) is some(reason) {
      toasts.show("{reason}, so the search has stopped.")
      return
    }

    running.run_round()
  }

  study.replace_plan(running.finish())
  toasts.show(match goal {
    :fill => fill_report(study.plan.servings.size - start.servings.size, @gaps)
    :even_out => even_out_report(imbalance_before, analysis.balance.imbalance())
  })
}

// A search mustn't overwrite an edit, or change the orders while they're being printed.
fn reason_to_stop(start: Plan) -> Text? {
  if study.plan != start { return "The orders were changed" }
  if screens.current != :orders { return "You left the orders" }
  none
}

pub view SearchButtons() {
  <div class="row search-buttons" tabindex="-1">
    if arrange.running {
      <span class="muted">"Best so far: {@best_imbalance}"</span>
      <progress aria-label="Searching" value={@rounds_done} max={rounds}></progress>
      <button on.click={arrange.stop()}>"Cancel"</button>
    }
    <button
      class.primary={@gaps > 0}
      data-tip="Chooses samples for the empty positions, and leaves the rest"
      disabled={@gaps == 0 or arrange.running}
      on.click={arrange(:fill)}
    >
      <Icon name={icons.pipette}/>"Fill the gaps"
    </button>
    <button
      class.primary={@gaps == 0}
      data-tip="May change any serving that isn't pinned or in a served session"
      disabled={analysis.balance.imbalance() == 0 or arrange.running}
      on.click={arrange(:even_out)}
    >
      <Icon name={icons.scale}/>"Even out"
    </button>
  </div>
}

fn fill_report(filled: Int, left: Int) -> Text {
  done = "Filled {filled.with_noun("position", "positions")}."
  if left == 0 { return done }
  "{done} {left.with_noun("stays", "stays")} empty, for lack of a sample that's allowed there."
}

fn even_out_report(before: Int, after: Int) -> Text {
  if after == before {
    return "Nothing more even was found, so the orders are as they were."
  }

  "The imbalance went from {before} to {after}."
}
