// Small pieces that several screens share.
import icons { Icon }
import extra/data_table
import ./setup { SampleId, letter, max_panelists }

// The tables here are short enough to go on one page.
pub const all_rows = data_table.Query { page_size: max_panelists }

// The first eight are far apart, and each later eight falls between those before it.
const hues = [100, 55, 10, 250, 300, 150, 340, 195]

pub fn hue(sample: SampleId) -> Int { hues[sample % hues.size] + 14 * (sample / hues.size) }

pub view Letter(sample: SampleId) {
  <span class="letter" style.--hue={hue(sample)}>{letter(sample)}</span>
}

pub view PauseMark() {
  <span class="pause-mark" role="img" aria-label="then a pause">
    <Icon name={icons.hourglass}/>
  </span>
}

pub view ServedBadge() {
  <span class="badge served-badge"><Icon name={icons.lock}/>"served"</span>
}

pub view AbsentBadge() { <span class="badge warning absent-badge">"absent"</span> }

pub view ExcludedBadge(children: view()) {
  <span class="badge excluded-badge"><Icon name={icons.ban}/>children()</span>
}

pub view AwayBadge() {
  <span class="badge away-badge"><Icon name={icons.calendar_x}/>"away"</span>
}

// None stands for all of them.
pub view SessionPicker(sessions: Int, chosen: Int?, on.pick: Int?, ...select) {
  <select value={chosen} on.change={on.pick(value)} ...>
    <option value="">"All sessions"</option>
    for session in 0..sessions { <option value="{session}">"Session {session + 1}"</option> }
  </select>
}
