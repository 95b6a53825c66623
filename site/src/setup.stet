// What a study is made of: its samples, its panel, and the size of each order.
import fields
import json { Json }
import unicode

part names

// Each sample goes by a letter, and the count tables have a row and a column for each.
pub const max_samples = 26
pub const max_panelists = 60
pub const max_sessions = 6
pub const max_positions = 8
pub const max_pause_minutes = 30

// An id stays with its owner when others are removed, so that printed paper stays right.
pub type SampleId = Int where 0 <= it < max_samples
pub type PanelistId = Int where 0 <= it < max_panelists

pub type SessionCount = Int where 1 <= it <= max_sessions
pub type PositionCount = Int where 1 <= it <= max_positions
pub type Minutes = Int where 1 <= it <= max_pause_minutes

pub table Language | label: Str | tag: Literal {
  english          | "English"  | "en"
  french           | "Français" | "fr"
}

pub data Sample { key id: SampleId, name: Text, is_heavy: Bool = false }
pub data Panelist { key id: PanelistId, name: Text, excluded: List<SampleId> = [] }

// A place for one serving. Sessions and positions count from 0.
pub data Slot { panelist: PanelistId, session: Int, position: Int }

pub data Setup {
  title: Text = "",
  samples: List<Sample> = [],
  panelists: List<Panelist> = [],
  sessions: SessionCount = 1,
  positions: PositionCount = 3,
  pause_minutes: Minutes = 3,
  // A pause tells a panelist that the scent was heavy, unless every scent has one.
  pauses_after_all: Bool = false,
  // This is for the panelists' sheets alone.
  language: Language = :english,
  // A blank study has this on. The default is for studies that were saved without it.
  balances_sessions: Bool = false,
}

pub Setup is Json
pub Sample is fields.Fields
pub Panelist is fields.Fields

fn are_rising(ids: [Int]) -> Bool {
  claim result == every later in 0..ids.size {
    every earlier in 0..later { ids[earlier] < ids[later] }
  }

  for at in 1..ids.size {
    if ids[at - 1] >= ids[at] { return false }
  }

  true
}

// This also means that no two samples, and no two panelists, share an id.
pub fn Setup.has_rising_ids(self) -> Bool {
  are_rising(@samples.map(it => Int(it.id))) and are_rising(@panelists.map(it => Int(it.id)))
}

// Without clear names, the key wouldn't say what to serve. And an exclusion of a letter that's free
// would pass to the next sample that's added.
pub fn Setup.is_sound(self) -> Bool {
  are_clear_as_saved(@samples.map(it => it.name))
    and are_clear_as_saved(@panelists.map(it => it.name))
    and @panelists.all(panelist => panelist.excluded.all(id => @has_sample(id)))
}

// What a saved study's setup has to be, if it's to be read. Each edit below claims to keep this.
spec fn is_readable(setup: Setup) -> Bool {
  (samples, panelists) = (setup.samples, setup.panelists)
  samples_rise = every later in 0..samples.size {
    every earlier in 0..later { samples[earlier].id < samples[later].id }
  }

  panelists_rise = every later in 0..panelists.size {
    every earlier in 0..later { panelists[earlier].id < panelists[later].id }
  }

  samples_rise
    and panelists_rise
    and samples.all(it => not is_blank_as_saved(it.name))
    and panelists.all(it => not is_blank_as_saved(it.name))
    and samples.all_distinct(it => unicode.name_key(it.name))
    and panelists.all_distinct(it => unicode.name_key(it.name))
    and panelists.all(it => it.excluded.all(id => samples.any(sample => sample.id == id)))
}

pub proof fn reading_checks_the_setup(setup: Setup) {
  claim (setup.has_rising_ids() and setup.is_sound()) == is_readable(setup)
}

// A lone session's counts are the whole study's, which are weighed already.
pub fn Setup.weighs_sessions(self) -> Bool { @balances_sessions and @sessions > 1 }

pub fn Setup.has_sample(self, id: SampleId) -> Bool { @samples.any(sample => sample.id == id) }

pub fn letter(sample: SampleId) -> Text { "{Char(u8(65 + sample))}" }

pub fn panelist_number(panelist: PanelistId) -> Text { "P{(panelist + 1).zero_pad(2)}" }

// An order is what one panelist smells in one session.
pub fn Slot.shares_order(self, other: Slot) -> Bool {
  claim result == (self == Slot { ..other, position: @position })

  @panelist == other.panelist and @session == other.session
}

pub fn Slot.next(self) -> Slot { Slot { ..self, position: @position + 1 } }

pub fn Setup.sample_ids(self) -> List<SampleId> { @samples.map(sample => sample.id) }

pub fn Setup.sample_name(self, id: SampleId) -> Text {
  @samples.first_where(sample => sample.id == id)?.name else letter(id)
}

pub fn Setup.panelist_name(self, id: PanelistId) -> Text {
  @panelists.first_where(panelist => panelist.id == id)?.name else panelist_number(id)
}

pub fn Setup.is_heavy(self, id: SampleId) -> Bool {
  @samples.any(sample => sample.id == id and sample.is_heavy)
}

pub fn Setup.pause_after(self, id: SampleId) -> Minutes? {
  spec is_due = @pauses_after_all or any sample in @samples { sample.id == id and sample.is_heavy }
  claim result == if is_due { some(@pause_minutes) } else { none }

  if @pauses_after_all or @is_heavy(id) { @pause_minutes } else { none }
}

pub fn Setup.excludes(self, id: PanelistId, sample: SampleId) -> Bool {
  claim result == any panelist in @panelists {
    panelist.id == id and any it in panelist.excluded { it == sample }
  }

  @panelists.any(panelist => panelist.id == id and panelist.excluded.has(sample))
}

pub fn Setup.has_slot(self, slot: Slot) -> Bool {
  0 <= slot.session < @sessions
    and 0 <= slot.position < @positions
    and @panelists.any(panelist => panelist.id == slot.panelist)
}

// Whether the slot and the sample are both in the study, and its panelist may smell that sample.
pub fn Setup.allows(self, slot: Slot, id: SampleId) -> Bool {
  spec is_on_board = 0 <= slot.session < @sessions and 0 <= slot.position < @positions
  spec is_on_panel = any panelist in @panelists { panelist.id == slot.panelist }
  spec is_listed = any sample in @samples { sample.id == id }
  claim result == (is_on_board and is_on_panel and is_listed and not @excludes(slot.panelist, id))

  @has_slot(slot) and @samples.any(sample => sample.id == id) and not @excludes(slot.panelist, id)
}

pub fn Setup.order_slots(self, panelist: PanelistId, session: Int) -> List<Slot> {
  List.filled_by(@positions, position => Slot { panelist, session, position })
}

// Every slot, by panelist, then by session, and then by position.
pub fn Setup.slots(self) -> List<Slot> {
  var slots = List<Slot>()
  for panelist in @panelists {
    for session in 0..@sessions { slots.append(@order_slots(panelist.id, session)) }
  }

  slots
}

// Ids rise along their list, so the first that's free is also the place to insert it.
fn first_free(ids: [Int]) -> Int {
  claim 0 <= result <= ids.size and ids.get(result) != result
  claim every at in 0..result { ids[at] == at }

  for at, id in ids {
    if id != at { return at }
  }

  ids.size
}

// The plan's rules go by what the setup says now, so they'd never notice a note that an edit lost.
spec fn keeps_exclusions(before: Setup, after: Setup) -> Bool {
  every panelist: PanelistId, sample: SampleId {
    after.excludes(panelist, sample) == before.excludes(panelist, sample)
  }
}

spec fn keeps_heavy(before: Setup, after: Setup) -> Bool {
  every sample: SampleId { after.is_heavy(sample) == before.is_heavy(sample) }
}

pub fn Setup.add_sample(edit self, typed: Str) {
  claim if is_readable(old self) { is_readable(self) }
  claim keeps_exclusions(old self, self) and keeps_heavy(old self, self)

  name = checked_name(typed, @samples.map(sample => sample.name))
  id = SampleId.of(first_free(@samples.map(sample => Int(sample.id)))) else fail NameProblem.full
  @samples.insert(id, Sample { id, name })
}

pub fn Setup.add_panelist(edit self, typed: Str) {
  claim if is_readable(old self) { is_readable(self) }
  claim keeps_exclusions(old self, self) and keeps_heavy(old self, self)

  name = checked_name(typed, @panelists.map(panelist => panelist.name))
  id = PanelistId.of(first_free(@panelists.map(panelist => Int(panelist.id))))
    else fail NameProblem.full
  @panelists.insert(id, Panelist { id, name })
}

pub fn Setup.rename_sample(edit self, id: SampleId, typed: Str) {
  claim if is_readable(old self) { is_readable(self) }
  claim keeps_exclusions(old self, self) and keeps_heavy(old self, self)

  name = checked_name(typed, @samples.filter(other => other.id != id).map(other => other.name))
  if edit @samples.first_where(other => other.id == id) is some(sample) { sample.name = name }
}

pub fn Setup.rename_panelist(edit self, id: PanelistId, typed: Str) {
  claim if is_readable(old self) { is_readable(self) }
  claim keeps_exclusions(old self, self) and keeps_heavy(old self, self)

  name = checked_name(typed, @panelists.filter(other => other.id != id).map(other => other.name))
  if edit @panelists.first_where(other => other.id == id) is some(panelist) { panelist.name = name }
}

pub fn Setup.set_heavy(edit self, id: SampleId, is_heavy: Bool) {
  claim if is_readable(old self) { is_readable(self) }
  claim keeps_exclusions(old self, self)
  claim every other: SampleId { other == id or @is_heavy(other) == old @is_heavy(other) }
  claim if is_readable(old self) and @has_sample(id) { @is_heavy(id) == is_heavy }

  if edit @samples.first_where(other => other.id == id) is some(sample) {
    sample.is_heavy = is_heavy
  }
}

pub fn Setup.set_excluded(edit self, id: PanelistId, excluded: [SampleId]) {
  claim if is_readable(old self) { is_readable(self) }
  claim keeps_heavy(old self, self)
  claim every panelist: PanelistId, sample: SampleId {
    panelist == id or @excludes(panelist, sample) == old @excludes(panelist, sample)
  }

  claim if is_readable(old self) and @panelists.any(it => it.id == id) {
    every sample in @samples { @excludes(id, sample.id) == excluded.has(sample.id) }
  }

  listed = excluded.filter(sample => @has_sample(sample))
  if edit @panelists.first_where(other => other.id == id) is some(panelist) {
    panelist.excluded = listed.sorted()
  }
}

// Its exclusions go too, or the next sample to get this letter would inherit them.
pub fn Setup.remove_sample(edit self, id: SampleId) {
  claim if is_readable(old self) { is_readable(self) }
  claim every other: SampleId { @is_heavy(other) == (other != id and old @is_heavy(other)) }
  claim every panelist: PanelistId, sample: SampleId {
    @excludes(panelist, sample) == (sample != id and old @excludes(panelist, sample))
  }

  @samples.retain(sample => sample.id != id)
  @panelists =
    @panelists.map(it => Panelist { ..it, excluded: it.excluded.filter(other => other != id) })
}

pub fn Setup.remove_panelist(edit self, id: PanelistId) {
  claim if is_readable(old self) { is_readable(self) }
  claim keeps_heavy(old self, self)
  claim every panelist: PanelistId, sample: SampleId {
    @excludes(panelist, sample) == (panelist != id and old @excludes(panelist, sample))
  }

  @panelists.retain(panelist => panelist.id != id)
}
