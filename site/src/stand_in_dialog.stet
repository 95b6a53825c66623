// Picking the stand-in who takes someone's order.
import widgets/dialog
import widgets/toasts
import ./setup { PanelistId, panelist_number }
import ./study
import ./wording { handover_text, refusal_text }

pub view StandInDialog(from: PanelistId, session: Int, on.close) {
  live stand_ins = study.plan.stand_ins(session)

  // After a refusal the list stays open, so that someone else can be picked.
  fn pick(to: PanelistId) {
    study.change(plan => plan.hand_over(from, to, session)) catch refusal {
      toasts.show(refusal_text(study.setup, refusal))
      return
    }

    toasts.show(handover_text(study.setup, from, to, session), duration: 15s)
    on.close()
  }

  <dialog.Dialog class="stand-ins" aria-labelledby="stand-ins-title" on.close={on.close()}>
    <h2 id="stand-ins-title">
      "Who takes {study.setup.panelist_name(from)}'s order in session {session + 1}?"
    </h2>
    if @stand_ins.is_empty() {
      <p>"Nobody is free to stand in, since everyone has a serving in that session."</p>
    } else {
      <ul>
        for it in @stand_ins {
          <li>
            <button class="ghost" on.click={pick(it.id)}>
              "{panelist_number(it.id)} {it.name}"
            </button>
          </li>
        }
      </ul>
    }
    <footer><button on.click={on.close()}>"Cancel"</button></footer>
  </dialog.Dialog>
}
