// The codes that stand for samples on blotters and sheets, and what keeps each with one sample.
part of plan

// Codes have three digits, as is usual in sensory work, until those have all been taken.
pub const first_code = 100
const last_short_code = 999

pub type Code = Int where it >= first_code

// `below(n)` has to give a random number under n. A plan takes this code if it's free.
pub fn draw_code(below: fn(Int) -> Int) -> Code {
  first_code + below(last_short_code - first_code + 1)
}

spec fn is_on_board(plan: Plan, code: Int) -> Bool {
  any _, serving in plan.servings { serving.code == code }
}

// Whether the code is a serving's, or ever was.
spec fn is_used(plan: Plan, code: Int) -> Bool { is_on_board(plan, code) or plan.retired.has(code) }

fn Plan.codes_on_board(self) -> Set<Int> {
  claim every code: Int { result.has(code) == is_on_board(self, code) }

  Set.of(@servings.map((_, serving) => Int(serving.code)))
}

fn Plan.used_codes(self) -> Set<Int> {
  claim every code: Int { result.has(code) == is_used(self, code) }

  @codes_on_board().union(@retired)
}

// Retires those of the codes that no serving has.
fn Plan.retire(edit self, codes: Set<Int>) {
  claim identical(@setup, old @setup) and identical(@servings, old @servings)
  claim identical(@served, old @served) and identical(@away, old @away)
  claim every code: Int {
    @retired.has(code)
      == ((old @retired).has(code) or (codes.has(code) and not is_on_board(self, code)))
  }

  @retired.add_all(codes.difference(@codes_on_board()))
}

// Returns `wanted` if it's free, and otherwise the next short code that is. When there's none, it
// adds a digit to `wanted`, so that longer codes are scattered too.
fn free_code(taken: Set<Int>, wanted: Code) -> Code {
  claim not taken.has(result)
  claim taken.has(wanted) or result == wanted

  if not taken.has(wanted) { return wanted }
  for code in wanted..=last_short_code {
    if not taken.has(code) { return code }
  }

  for code in first_code..=last_short_code {
    if not taken.has(code) { return code }
  }

  var code = 10 * wanted
  while taken.has(code) { code += 1 }
  code
}

// Whether every blotter that was labeled for `before` is still right, if its code is still in use.
spec fn keeps_labels(before: Plan, after: Plan) -> Bool {
  every _, labeled in before.servings {
    every _, serving in after.servings {
      serving.code != labeled.code or serving.sample == labeled.sample
    }
  }
}

spec fn keeps_retired(before: Plan, after: Plan) -> Bool {
  every code in before.retired { after.retired.has(code) }
}

spec fn forgets_no_code(before: Plan, after: Plan) -> Bool {
  (every _, serving in before.servings { is_used(after, serving.code) })
    and every code in before.retired { is_used(after, code) }
}

pub spec fn keeps_codes(before: Plan, after: Plan) -> Bool {
  keeps_labels(before, after) and keeps_retired(before, after) and forgets_no_code(before, after)
}

// Whether a blotter that has this code and this sample can't be taken for any other.
spec fn is_safe_label(plan: Plan, code: Int, sample: SampleId) -> Bool {
  is_used(plan, code) and every _, it in plan.servings { it.code != code or it.sample == sample }
}

// Each serving's label is safe, and one that's safe before a change is safe after it.
pub proof fn labels_last(before: Plan, after: Plan, code: Int, sample: SampleId) {
  require keeps_codes(before, after)
  claim every _, it in before.servings { is_safe_label(before, it.code, it.sample) }
  claim if is_safe_label(before, code, sample) { is_safe_label(after, code, sample) }
}
