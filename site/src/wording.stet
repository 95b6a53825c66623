// How the page puts a plan's parts into words.
import ./balance { FairShare }
import ./cells { Cell }
import ./counts { Scope }
import ./plan { Move, Plan, Refusal }
import ./setup { NameProblem, PanelistId, SampleId, Setup, Slot }

pub table ordinal(position: Int) -> Text {
  0    => "1st"
  1    => "2nd"
  2    => "3rd"
  else => "{position + 1}th"
}

pub fn signed(change: Int) -> Text {
  if change > 0 { "+{change}" } else if change < 0 { "−{-change}" } else { "0" }
}

pub fn slot_name(setup: Setup, slot: Slot) -> Text {
  session = if setup.sessions > 1 { "session {slot.session + 1}, " } else { "" }
  "{setup.panelist_name(slot.panelist)}, {session}{ordinal(slot.position)}"
}

pub fn refusal_text(setup: Setup, refusal: Refusal) -> Text {
  match refusal {
    :excluded(slot, sample) =>
      "{setup.sample_name(sample)} is excluded for {setup.panelist_name(slot.panelist)}."
    :repeated(slot, sample) => "{setup.panelist_name(slot.panelist)} already smells {setup.sample_name(sample)} in that session."
    :pinned => "That would move a pinned serving. Unpin it first."
    :served(session) =>
      "Session {session + 1} has been served. To make that change, reopen it first."
    :away(slot) => "{setup.panelist_name(slot.panelist)} is away from session {slot.session + 1}."
    :no_order(panelist, session) =>
      "{setup.panelist_name(panelist)} has no serving in session {session + 1} to hand over."
    :not_free(panelist, session) =>
      "{setup.panelist_name(panelist)} already has a serving in session {session + 1}."
    :missing => "That sample or position is no longer in the study."
  }
}

pub fn name_problem_text(problem: NameProblem, name: Str) -> Text {
  match problem {
    :blank => "A name can't be blank."
    :taken => "“{name}” is already on the list."
    :full => "The list is full, so there's no room for “{name}”."
  }
}

pub fn taken_out_text(servings: Int) -> Text {
  "{servings.with_noun("serving was", "servings were")} taken out of the orders."
}

pub fn nothing_excluded_text(typed: Str, panelist: Str) -> Text {
  "“{typed}” isn't a sample's whole name, so nothing was excluded for {panelist}."
}

pub fn still_served_text(setup: Setup, who: PanelistId, sample: SampleId, sessions: [Int]) -> Text {
  numbers = sessions.map(session => "{session + 1}")
  listed = match numbers {
    [only] => "session {only}"
    else => "sessions {numbers[..numbers.size - 1].join(", ")} and {numbers[numbers.size - 1]}"
  }

  "{setup.panelist_name(who)} still has {setup.sample_name(sample)} in served {listed}. "
    + "It's flagged as excluded."
}

pub fn handover_text(setup: Setup, from: PanelistId, to: PanelistId, session: Int) -> Text {
  "{setup.panelist_name(to)} took {setup.panelist_name(from)}'s order in session {session + 1}. "
    + "That session's sheets and key need printing again."
}

pub fn share_text(share: FairShare) -> Text {
  if share.low == share.high { "{share.low}" } else { "{share.low}–{share.high}" }
}

pub fn scope_text(scope: Scope) -> Text {
  if scope is some(session) { "Session {session + 1}" } else { "All sessions" }
}

pub fn cell_text(setup: Setup, scope: Scope, cell: Cell, count: Int) -> Text {
  within = if scope is some(session) { " in session {session + 1}" } else { "" }
  times = count.with_noun("time", "times") + within
  match cell {
    :total(sample) => "{setup.sample_name(sample)} is served {times}."
    :position(sample, at) => "{setup.sample_name(sample)} is in {ordinal(at)} position {times}."
    :pair(one, other) => {
      people = count.with_noun("person smells", "people smell")
      "{people} both {setup.sample_name(one)} and {setup.sample_name(other)}{within}."
    }
    :succession(first, second) =>
      "{setup.sample_name(second)} comes right after {setup.sample_name(first)} {times}."
  }
}

pub fn serving_name(plan: Plan, slot: Slot) -> Text {
  name = plan.sample_at(slot).map(id => plan.setup.sample_name(id)) else "nothing"
  "{name} ({slot_name(plan.setup, slot)})"
}

pub fn move_text(plan: Plan, move: Move) -> Text {
  match move {
    :put(slot, sample) => "Replace {serving_name(plan, slot)} with {plan.setup.sample_name(sample)}"
    :swap(from, to) => "Swap {serving_name(plan, from)} with {serving_name(plan, to)}"
  }
}
