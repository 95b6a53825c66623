// The study that a first visit opens with. It's a little uneven, so that there's something to try.
import random
import ./plan { Plan, draw_code }
import ./setup { Panelist, Sample, Setup }

const samples: List<Sample> = [
  Sample { id: 0, name: "Bergamote" },
  Sample { id: 1, name: "Néroli" },
  Sample { id: 2, name: "Rose de mai" },
  Sample { id: 3, name: "Iris pallida" },
  Sample { id: 4, name: "Lavande" },
  Sample { id: 5, name: "Vétiver" },
  Sample { id: 6, name: "Tubéreuse", is_heavy: true },
  Sample { id: 7, name: "Oud", is_heavy: true },
]

const panelists: List<Panelist> = [
  Panelist { id: 0, name: "Amélie" },
  Panelist { id: 1, name: "Bastien", excluded: [6] },
  Panelist { id: 2, name: "Camille" },
  Panelist { id: 3, name: "Djamel" },
  Panelist { id: 4, name: "Éloïse", excluded: [5, 7] },
  Panelist { id: 5, name: "Fabrice" },
  Panelist { id: 6, name: "Gaëlle" },
  Panelist { id: 7, name: "Hugo", excluded: [0] },
  Panelist { id: 8, name: "Inès" },
  Panelist { id: 9, name: "Julien" },
  Panelist { id: 10, name: "Khadija" },
  Panelist { id: 11, name: "Léon" },
]

// A word for each panelist, which runs through both sessions.
const orders = "BAFCEH BCDHFE BAHDFG BEFAGC EBGACD ADHFBC DCAEGH CHBGED GFCHDA HCFDGA EABFHG FAEBDG"

pub fn plan() -> Plan {
  setup = Setup { title: "Spring raw materials", samples, panelists, sessions: 2, positions: 3 }
  letters = orders.replace(" ", "")
  var example = Plan(setup), rng = random.new(1747)
  for at, slot in setup.slots() {
    code = draw_code(n => rng.below(n))
    example.put(slot, letters[at] - 'A', code) catch _ { panic("the example breaks a rule") }
  }

  example
}
