// Changes to the samples, the panel and the size of the study.
import widgets/toasts
import ./plan_edits { attempt_and_count }
import ./setup { NameProblem, PanelistId, SampleId, Setup }
import ./study
import ./wording { name_problem_text, still_served_text, taken_out_text }

// A change may rule out servings on a board that isn't in view, so this says when it has.
pub fn change_setup<E>(make_change: fn(edit Setup) fails E) fails E {
  var setup = copy study.setup
  make_change(edit setup)
  taken_out = attempt_and_count(plan => plan.set_setup(setup))
  if taken_out > 0 { toasts.show(taken_out_text(taken_out)) }
}

// A served session keeps a newly excluded sample, and may only have been frozen, so this says
// where.
pub fn set_excluded(panelist: PanelistId, samples: [SampleId]) {
  added = samples.filter(sample => not study.setup.excludes(panelist, sample))
  change_setup(it => it.set_excluded(panelist, samples))
  for sample in added {
    sessions = study.plan.served_with(panelist, sample)
    if sessions.is_empty() { continue }
    text = still_served_text(study.setup, panelist, sample, sessions)
    toasts.show(text, kind: :warning, duration: 10s)
  }
}

pub fn rename(name: Str, make_change: fn(edit Setup) fails NameProblem) {
  change_setup(make_change) catch problem { toasts.show(name_problem_text(problem, name)) }
}

pub data Rejected { name: Text, problem: NameProblem }

// Adds the name on each line, as one step, and returns those that couldn't be added. Commas don't
// part names, since some have them, as in "2,6-nonadienal".
pub fn add_each(lines: Str, add: fn(edit Setup, Str) fails NameProblem) -> List<Rejected> {
  var rejected = List<Rejected>()
  change_setup(setup => {
    for line in lines.lines() {
      if line.is_blank() { continue }
      add(edit setup, line) catch problem { rejected.push(Rejected { name: line.trim(), problem }) }
    }
  })

  rejected
}
