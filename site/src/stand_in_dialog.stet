// Picking the stand-in who takes someone's order.
import widgets/dialog
import ./plan_edits
import ./setup { PanelistId, panelist_number }
import ./study

pub view StandInDialog(from: PanelistId, session: Int, on.close) {
  live stand_ins = study.plan.stand_ins(session)

  // After a refusal the list stays open, so that someone else can be picked.
  fn pick(to: PanelistId) {
    if plan_edits.hand_over(from, to, session) { on.close() }
  }

  <dialog.Dialog class="stand-ins" aria-labelledby="stand-ins-title" on.close={on.close()}>
    <h2 id="stand-ins-title">
      "Who takes {study.setup.panelist_name(from)}'s order in session {session + 1}?"
    </h2>
    if @stand_ins.is_empty() {
      <p>"Nobody is free to stand in, since everyone has a serving in that session."</p>
    } else {
      <ul>
        for it in @stand_ins {
          <li>
            <button class="ghost" on.click={pick(it.id)}>
              "{panelist_number(it.id)} {it.name}"
            </button>
          </li>
        }
      </ul>
    }
    <footer><button on.click={on.close()}>"Cancel"</button></footer>
  </dialog.Dialog>
}
