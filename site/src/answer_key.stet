// What the researcher keeps: which sample is behind each code.
import csv
import sha256
import ./plan { Code, Plan }
import ./setup { SampleId, Slot, letter, panelist_number }
import ./sheets { sheet_for }

// The codes to write on one sample's blotters for a session, lowest first.
pub fn codes_of(plan: Plan, sample: SampleId, session: Int) -> List<Code> {
  claim every slot, serving in plan.servings {
    result.has(serving.code) == (serving.sample == sample and slot.session == session)
  }

  // It has no code that isn't a serving's, and none twice.
  claim every code in result {
    any _, serving in plan.servings { serving.code == code }
  }

  claim every at in 1..result.size { result[at - 1] < result[at] }

  entries = plan.servings.entry_list()
  wanted = entries.filter(it => it.value.sample == sample and it.key.session == session)
  wanted.map(it => it.value.code).sorted()
}

// Looking up a code from a panelist's sheet gives the sample that was planned there, and no other.
pub proof fn key_decodes_sheets(plan: Plan, slot: Slot, sample: SampleId) {
  require 0 <= slot.position < plan.setup.positions
  claim if sheet_for(plan, slot.panelist, slot.session).lines[slot.position].code is some(code) {
    codes_of(plan, sample, slot.session).has(code) == (plan.sample_at(slot) == sample)
  }
}

// A fingerprint of one session, which is printed on both its sheets and its key. If the two don't
// match, the plan was changed between the printings.
pub fn edition(plan: Plan, session: Int) -> Text {
  var described = ""
  for slot in plan.setup.slots().filter(it => it.session == session) {
    serving = plan.servings.get(slot) else continue
    pause = plan.setup.pause_after(serving.sample).map(minutes => "{minutes}") else ""
    described += "{slot.panelist} {slot.position} {serving.sample} {serving.code} {pause};"
  }

  (Int(sha256.sha256(described).be32(0) else panic("a hash has 32 bytes")) % 1_000_000).zero_pad(6)
}

pub fn to_csv(plan: Plan) -> Text {
  var writer = csv.Writer.for_people(',')
  writer.write_row(["code", "panelist", "name", "session", "position", "letter", "sample", "heavy"])
  for slot in plan.setup.slots() {
    serving = plan.servings.get(slot) else continue
    writer.write_row([
      "{serving.code}",
      panelist_number(slot.panelist),
      plan.setup.panelist_name(slot.panelist),
      "{slot.session + 1}",
      "{slot.position + 1}",
      letter(serving.sample),
      plan.setup.sample_name(serving.sample),
      if plan.setup.is_heavy(serving.sample) { "yes" } else { "no" },
    ])
  }

  // Without this mark, Excel garbles accents.
  "\u{feff}{writer.take_text()}"
}
