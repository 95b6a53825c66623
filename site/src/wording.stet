// How the page puts a plan's parts into words.
import ./plan { Refusal }
import ./setup { Setup, Slot }

pub table ordinal(position: Int) -> Text {
  0    => "1st"
  1    => "2nd"
  2    => "3rd"
  else => "{position + 1}th"
}

pub fn signed(change: Int) -> Text {
  if change > 0 { "+{change}" } else if change < 0 { "−{-change}" } else { "0" }
}

pub fn slot_name(setup: Setup, slot: Slot) -> Text {
  session = if setup.sessions > 1 { "session {slot.session + 1}, " } else { "" }
  "{setup.panelist_name(slot.panelist)}, {session}{ordinal(slot.position)}"
}

pub fn refusal_text(setup: Setup, refusal: Refusal) -> Text {
  match refusal {
    :excluded(slot, sample) =>
      "{setup.sample_name(sample)} is excluded for {setup.panelist_name(slot.panelist)}."
    :repeated(slot, sample) => "{setup.panelist_name(slot.panelist)} already smells {setup.sample_name(sample)} in that session."
    :pinned => "That would move a pinned serving. Unpin it first."
    :missing => "That sample or position is no longer in the study."
  }
}
