import json
import random { Rng }
import ./plan { Plan, Refusal }
import ./setup { Setup, Slot, letter }

const sample_names = ["Rose", "Iris", "Oud", "Neroli", "Vetiver", "Cedar", "Musk", "Amber"]
const panelist_names = ["Anne", "Bruno", "Chloé", "David", "Elsa", "Farid", "Gaëlle", "Hugo"]

pub fn slot_at(panelist: Int, session: Int, position: Int) -> Slot {
  Slot { panelist, session, position }
}

// Builds a plan from a row for each panelist, such as "AB. CDA". A space parts the sessions, and a
// dot is an empty position. The codes run from 101, in reading order.
pub fn plan_of(samples: Int, rows: [Str]) -> Plan {
  orders = rows[0].split(' ').list()
  var setup = Setup { title: "Trial", sessions: orders.size, positions: orders[0].size }
  for name in sample_names[..samples] {
    setup.add_sample(name) catch _ { panic("a bad name") }
  }

  for name in panelist_names[..rows.size] {
    setup.add_panelist(name) catch _ { panic("a bad name") }
  }

  var plan = Plan(setup)
  letters = rows.join("").replace(" ", "")
  for at, slot in setup.slots() {
    if letters[at] == '.' { continue }
    plan.put(slot, letters[at] - 'A', 101 + at) catch _ { panic("the rows break a rule") }
  }

  plan
}

// The opposite of `plan_of`.
pub fn rows_of(plan: Plan, shows_absent: Bool = true) -> List<Text> {
  plan.setup.panelists.map(panelist => {
    orders = List.filled_by(plan.setup.sessions, session => {
      if not shows_absent and plan.served.get(session) is some(it) and it.absent.has(panelist.id) {
        return ".".repeat(plan.setup.positions)
      }

      slots = plan.setup.order_slots(panelist.id, session)
      slots.map(slot => plan.sample_at(slot).map(letter) else ".").join("")
    })

    orders.join(" ")
  })
}

pub fn with_setup<E>(plan: Plan, change: fn(edit Setup) fails E) -> Plan fails E | Refusal {
  var changed = plan, setup = copy plan.setup
  change(edit setup)
  changed.set_setup(setup)
  changed
}

// Three people smell Rose de mai, Iris and Oud. Session 1's edition is 112092.
pub fn oud_trial() -> Plan {
  with_setup(plan_of(3, ["AB CA", "BC AB", "CA BC"]), setup => {
    setup.title = "Oud trial"
    setup.rename_sample(0, "Rose de mai") catch _ { panic("a bad name") }
  })
}

// "Two days", as it was saved before sessions could be balanced. Its editions are 520937 and
// 631645.
pub fn two_days_text() -> Text {
  samples = List.filled_by(4, id => {
    "\{\"id\":{id},\"name\":\"{["Rose", "Iris", "Oud", "Musk"][id]}\",\"is_heavy\":false}"
  })

  panelists =
    List.filled_by(4, id => "\{\"id\":{id},\"name\":\"{panelist_names[id]}\",\"excluded\":[]}")
  servings = List.filled_by(16, at => {
    slot = "\{\"panelist\":{at / 4},\"session\":{at / 2 % 2},\"position\":{at % 2}}"
    sample = "ABCDBADCACDBCABD"[at] - 'A'
    "[{slot},\{\"sample\":{sample},\"code\":{101 + at},\"is_pinned\":false}]"
  })

  `{"setup":{"title":"Two days","samples":[`
    + samples.join(",")
    + `],"panelists":[`
    + panelists.join(",")
    + `],"sessions":2,"positions":2,"pause_minutes":3,"pauses_after_all":false,`
    + `"language":"english"},"servings":[`
    + servings.join(",")
    + `],"retired":[],"served":[]}`
}

pub fn two_days() -> Plan {
  json.try_decode<Plan>(two_days_text()) else panic("it can't be read")
}

// Elsa is P05. She has no servings, and isn't away.
pub fn two_days_with_reserve() -> Plan { with_setup(two_days(), it => it.add_panelist("Elsa")) }

pub fn balanced_by_session(plan: Plan) -> Plan {
  with_setup(plan, it => it.balances_sessions = true)
}

pub fn with_away(take plan: Plan, panelist: Int, session: Int) -> Plan {
  plan.set_away(panelist, session, true)
  plan
}

pub fn with_served(take plan: Plan, session: Int) -> Plan {
  plan.mark_served(session)
  plan
}

// A small untidy plan, with gaps, pins, exclusions, heavy samples, people who are away and ids that
// skip a number. Half of them may have served sessions, absences, and a setup that has changed
// since. Odd seeds balance each session.
pub fn random_plan(seed: Int) -> Plan {
  var rng = random.new(seed)
  var setup = Setup { sessions: rng.between(1, 3), positions: rng.between(1, 4) }
  for name in sample_names[..rng.between(1, 7)] { setup.add_sample(name) }
  for name in panelist_names[..rng.between(1, 6)] { setup.add_panelist(name) }
  for id in 0..6 {
    setup.set_excluded(id, setup.sample_ids().filter(_ => rng.chance(0.2)))
  }

  for id in 0..7 { setup.set_heavy(id, rng.chance(0.3)) }
  setup.remove_sample(rng.below(8))
  setup.remove_panelist(rng.below(8))

  setup.balances_sessions = seed % 2 == 1
  var plan = Plan(setup)
  for slot in setup.slots() + setup.slots() {
    plan.put(slot, rng.below(7), rng.between(100, 130)) catch _ { continue }
    plan.set_pinned(slot, rng.chance(0.1))
  }

  // The marks are drawn apart, so that a seed keeps the rest of its plan.
  var away_rng = random.new(seed + 1)
  for panelist in setup.panelists {
    for session in 0..setup.sessions { plan.set_away(panelist.id, session, away_rng.chance(0.1)) }
  }

  if rng.chance(0.5) { return plan }
  for session in 0..setup.sessions {
    if rng.chance(0.5) { plan.mark_served(session) }
  }

  for panelist in setup.panelists {
    for session in 0..setup.sessions { plan.set_absent(panelist.id, session, rng.chance(0.3)) }
  }

  with_setup(plan, it => {
    it.set_excluded(rng.below(3), it.sample_ids().filter(_ => rng.chance(0.4)))
    it.set_heavy(rng.below(7), rng.chance(0.5))
  })
}

const spaces = [" ", "\t", "\u{a0}", "\u{2003}", "\u{2009}", "\u{202f}", "\u{3000}"]
const unseen = ["\u{ad}", "\u{200b}", "\u{200c}", "\u{200d}", "\u{200e}", "\u{2060}", "\u{feff}"]

fn some_of(kinds: [Str], least: Int, edit rng: Rng) -> Text {
  List.filled_by(rng.between(least, 2), _ => "{kinds[rng.below(kinds.size)]}").join("")
}

// One of the many ways to type a name that all look the same.
pub fn disguised(name: Str, edit rng: Rng) -> Text {
  var typed = some_of(spaces, 0, edit rng) + some_of(unseen, 0, edit rng)
  for char in name.chars {
    typed += if char == ' ' {
      some_of(spaces, 1, edit rng) + some_of(unseen, 0, edit rng) + some_of(spaces, 0, edit rng)
    } else {
      "{char}" + some_of(unseen, 0, edit rng)
    }
  }

  typed + some_of(spaces, 0, edit rng) + some_of(unseen, 0, edit rng)
}

pub fn with_26_samples(rows: [Str]) -> Plan {
  with_setup(plan_of(8, rows), setup => {
    for number in 9..=26 { setup.add_sample("Accord {number}") }
  })
}
