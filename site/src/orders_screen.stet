// The screen where the orders are planned.
import ./analysis
import ./balance_tile { BalanceTile }
import ./board { Board }
import ./carrying
import ./count_tables { CountTables, ScopePicker }
import ./cursor
import ./rack { CarriedSample, Rack }
import ./screens
import ./search_buttons { SearchButtons }
import ./study
import ./suggestion_tile { SuggestionTile }
import ./wording { cell_text, move_text, serving_name }

pub view OrdersScreen() {
  // A count that was lit may be gone from the tables once the setup has changed.
  task start_unlit {
    restart on study.setup

    analysis.show_all()
  }

  if study.setup.samples.is_empty() or study.setup.panelists.is_empty() {
    <div class="empty">
      <h1>"Nothing to put in order yet"</h1>
      <p>"A study needs some samples, and a panel to smell them."</p>
      <button class="primary" on.click={screens.show(:setup)}>"Set up the study"</button>
    </div>
  } else {
    <Workbench/>
  }
}

view Workbench() {
  live uncounted = study.plan.servings.count((slot, _) => not study.plan.is_counted(slot))
  live positions = study.setup.slots().count(slot => not study.plan.is_away_at(slot))

  <div
    class="workbench"
    style.--samples={study.setup.samples.size}
    on.touchmove={if carrying.sample is not none { event.prevent_default() }}
  >
    <section class="orders">
      <header class="screen-head">
        <hgroup>
          <h1>{study.title}</h1>
          <p>
            "{study.plan.servings.size - @uncounted} of {@positions} positions filled"
            if @uncounted > 0 { ", not counting {@uncounted} marked absent" }
          </p>
        </hgroup>
        <SearchButtons/>
      </header>
      <Rack/>
      <Caption/>
      <Board/>
    </section>
    <aside class="analysis" aria-label="Counts">
      <SuggestionTile/>
      <ScopePicker/>
      <BalanceTile/>
      <CountTables/>
    </aside>
    <CarriedSample/>
  </div>
}

view Caption() {
  <p class="caption">
    if cursor.held is some(slot) {
      <strong>
        "Choose a position to swap with {serving_name(study.plan, slot)}. Escape cancels."
      </strong>
    } else if analysis.preview is some(suggestion) {
      <strong>{move_text(study.plan, suggestion.move)}</strong>
    } else if analysis.lit_cell is some(cell) {
      <strong>
        {cell_text(study.setup, analysis.scope, cell, cell.count(study.setup, analysis.counts))}
      </strong>
      if analysis.kept_cell is not none {
        <button class="link" on.click={analysis.show_all()}>"Show all"</button>
      }
    } else {
      "Click a position, type a letter or drag to swap. Point at a count to see its servings."
    }
  </p>
}
