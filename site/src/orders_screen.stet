// The screen where the orders are planned.
import ./analysis
import ./balance_tile { BalanceTile }
import ./board { Board }
import ./count_tables { CountTables }
import ./search_buttons { SearchButtons }
import ./study
import ./suggestion_tile { SuggestionTile }
import ./wording { cell_text, move_text }

pub view OrdersScreen() {
  <div class="workbench">
    <section class="orders" style.--places={study.setup.sessions * study.setup.positions}>
      <header class="screen-head">
        <hgroup>
          <h1>{study.title}</h1>
          <p>"{study.plan.servings.size} of {study.setup.slots().size} positions filled"</p>
        </hgroup>
        <SearchButtons/>
      </header>
      <Caption/>
      <Board/>
    </section>
    <aside class="analysis" aria-label="Counts">
      <SuggestionTile/>
      <BalanceTile/>
      <CountTables/>
    </aside>
  </div>
}

view Caption() {
  <p class="caption">
    if analysis.preview is some(suggestion) {
      <strong>{move_text(study.plan, suggestion.move)}</strong>
    } else if analysis.lit_cell is some(cell) {
      <strong>{cell_text(study.setup, cell, cell.count(study.setup, analysis.counts))}</strong>
      if analysis.kept_cell is not none {
        <button class="link" on.click={analysis.show_all()}>"Show all"</button>
      }
    } else {
      "Click a position or type a letter in it. Point at any count to see its servings."
    }
  </p>
}
