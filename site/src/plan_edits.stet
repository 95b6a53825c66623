// Every edit that's made by hand to the orders and their marks. Each is one step to undo.
import widgets/dialog
import widgets/toasts
import ./plan { Move, Plan, Refusal, draw_code, first_code }
import ./setup { PanelistId, Slot }
import ./study
import ./wording { handover_text, refusal_text, taken_out_text }

// A copy of the plan with the edit made. If the edit is refused, this says why and returns none.
fn edited_copy(make_edit: fn(edit Plan) fails Refusal) -> Plan? {
  var next = copy study.plan
  make_edit(edit next) catch refusal {
    toasts.show(refusal_text(study.setup, refusal))
    return none
  }

  next
}

// This is how every edit reaches the study. It returns false if the edit was refused.
fn attempt(make_edit: fn(edit Plan) fails Refusal) -> ignorable Bool {
  next = edited_copy(make_edit) else return false
  study.replace_plan(next)
  true
}

// Attempts the edit, and returns how many servings it took out.
pub fn attempt_and_count(make_edit: fn(edit Plan) fails Refusal) -> Int {
  before = study.plan.servings.size
  attempt(make_edit)
  before - study.plan.servings.size
}

pub fn make_move(move: Move) -> ignorable Bool {
  code = draw_code(n => Random.below(n))
  attempt(plan => plan.make(move, code))
}

// Says what `make_move` would, and changes nothing.
pub fn say_if_refused(move: Move) { _ = edited_copy(plan => plan.make(move, first_code)) }

// The plan would pass over a slot that's served or pinned without a word.
pub fn clear(slot: Slot) {
  attempt(plan => {
    if plan.is_served_at(slot) { fail Refusal.served(slot.session) }
    if plan.is_pinned(slot) { fail Refusal.pinned }
    plan.clear([slot])
  })
}

pub fn clear_unpinned(slots: [Slot]) { attempt(plan => plan.clear(slots)) }

pub fn set_pinned(slots: [Slot], is_pinned: Bool) {
  attempt(plan => {
    for slot in slots { plan.set_pinned(slot, is_pinned) }
  })
}

pub fn mark_away(panelist: PanelistId, sessions: [Int]) {
  taken_out = attempt_and_count(plan => {
    for session in sessions { plan.set_away(panelist, session, true) }
  })

  toasts.show(taken_out_text(taken_out))
}

pub fn unmark_away(panelist: PanelistId, session: Int) {
  attempt(plan => plan.set_away(panelist, session, false))
}

pub fn hand_over(from: PanelistId, to: PanelistId, session: Int) -> Bool {
  if not attempt(plan => plan.hand_over(from, to, session)) { return false }
  toasts.show(handover_text(study.setup, from, to, session), duration: 15s)
  true
}

pub fn mark_served(session: Int) { attempt(plan => plan.mark_served(session)) }

pub fn set_absent(panelist: PanelistId, session: Int, is_absent: Bool) {
  attempt(plan => plan.set_absent(panelist, session, is_absent))
}

pub action reopen(session: Int) {
  skip if running

  before = copy study.plan
  lost = before.excluded_in(session)
  if lost > 0
      and not await dialog.confirm(
        "Reopen session {session + 1}?",
        "{lost.with_noun("serving is", "servings are")} now excluded, and would be taken out of the orders and the key.",
        accept: "Reopen",
        is_destructive: true,
      ) {
    return
  }

  // Another tab may have changed what she agreed to.
  if study.plan != before {
    toasts.show("The study was changed meanwhile, so nothing was reopened.")
    return
  }

  attempt(plan => plan.reopen(session))
}
