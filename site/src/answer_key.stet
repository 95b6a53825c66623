// What the researcher keeps: which sample is behind each code.
import csv
import sha256
import ./plan { Code, Plan, keeps_session }
import ./setup { Panelist, PanelistId, Sample, SampleId, Setup, Slot, letter, panelist_number }
import ./sheets { Edition, Sheet, editions, session_sheets, sheet_for, sheets_are_blind }

// The codes to write on one sample's blotters for a session, lowest first.
pub fn codes_of(plan: Plan, sample: SampleId, session: Int) -> List<Code> {
  claim every slot, serving in plan.servings {
    result.has(serving.code) == (serving.sample == sample and slot.session == session)
  }

  // It has no code that isn't a serving's, and none twice.
  claim every code in result {
    any _, serving in plan.servings { serving.code == code }
  }

  claim every at in 1..result.size { result[at - 1] < result[at] }

  entries = plan.servings.entry_list()
  wanted = entries.filter(it => it.value.sample == sample and it.key.session == session)
  wanted.map(it => it.value.code).sorted()
}

// Looking up a code from a panelist's sheet gives the sample that was planned there, and no other.
pub proof fn key_decodes_sheets(plan: Plan, slot: Slot, sample: SampleId) {
  require 0 <= slot.position < plan.setup.positions
  claim if sheet_for(plan, slot.panelist, slot.session).lines[slot.position].code is some(code) {
    codes_of(plan, sample, slot.session).has(code) == (plan.sample_at(slot) == sample)
  }
}

// A fingerprint of one session, which is printed on both its sheets and its key. If the two don't
// match, the plan was changed between the printings.
pub fn edition(plan: Plan, session: Int) -> Edition {
  sheets = session_sheets(plan, session)
  fingerprint(sheets, sheets.map(sheet => samples_behind(plan, sheet)))
}

fn samples_behind(plan: Plan, sheet: Sheet) -> List<SampleId?> {
  plan.setup.order_slots(sheet.panelist, sheet.session).map(slot => plan.sample_at(slot))
}

// This sees which letter is behind each code, but is given no names.
fn fingerprint(sheets: [Sheet], samples: [List<SampleId?>]) -> Edition {
  var described = ""
  for at, sheet in sheets {
    for position, line in sheet.lines {
      (some(sample), some(code)) = (samples[at][position], line.code) else continue
      pause = line.pause.map(minutes => "{minutes}") else ""
      described += "{sheet.panelist} {position} {sample} {code} {pause};"
    }
  }

  Int(sha256.sha256(described).be32(0) else panic("a hash has 32 bytes")) % editions
}

// Changing the title, or the name of any sample or panelist, changes nothing that a panelist is
// handed: not who gets a sheet, what's on it, or its edition.
pub proof fn names_are_never_printed(one: Plan, other: Plan, session: Int) {
  require identical(one.servings, other.servings) and identical(one.served, other.served)
  require identical(unnamed(one.setup), unnamed(other.setup))
  claim session_sheets(one, session) == session_sheets(other, session)
  claim edition(one, session) == edition(other, session)

  prove every it in one.setup.panelists {
    sheet_for(one, it.id, session) == sheet_for(other, it.id, session)
  } by {
    sheets_are_blind(one, other, it.id, session)
  }
}

// Every change keeps a served session, so its sheets and its edition last, whoever joins or leaves.
pub proof fn kept_sessions_print_the_same(before: Plan, after: Plan, session: Int) {
  require keeps_session(before, after, session)
  claim session_sheets(after, session) == session_sheets(before, session)
  claim edition(after, session) == edition(before, session)

  prove every id: PanelistId {
    sheet_for(after, id, session) == sheet_for(before, id, session)
  }

  same_members_sorted(
    session_sheets(after, session),
    session_sheets(before, session),
    (a, b) => a.panelist < b.panelist,
  )

  sheets = session_sheets(before, session)
  prove every sheet in sheets {
    identical(samples_behind(after, sheet), samples_behind(before, sheet))
  }
}

spec fn unnamed(setup: Setup) -> Setup {
  Setup {
    ..setup,
    title: "",
    samples: setup.samples.map(it => Sample { ..it, name: "" }),
    panelists: setup.panelists.map(it => Panelist { ..it, name: "" }),
  }
}

fn yes_or_no(is_so: Bool) -> Text {
  if is_so { "yes" } else { "no" }
}

pub fn to_csv(plan: Plan) -> Text {
  var writer = csv.Writer.for_people(',')
  writer.write_row([
    "code", "panelist", "name", "session", "position", "letter", "sample", "heavy", "absent",
  ])
  for slot in plan.setup.slots() {
    serving = plan.servings.get(slot) else continue
    writer.write_row([
      "{serving.code}",
      panelist_number(slot.panelist),
      plan.setup.panelist_name(slot.panelist),
      "{slot.session + 1}",
      "{slot.position + 1}",
      letter(serving.sample),
      plan.setup.sample_name(serving.sample),
      yes_or_no(plan.setup.is_heavy(serving.sample)),
      yes_or_no(plan.is_absent(slot.panelist, slot.session)),
    ])
  }

  // Without this mark, Excel garbles accents.
  "\u{feff}{writer.take_text()}"
}
