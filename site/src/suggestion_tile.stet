// The moves that would even the tables out.
import icons { Icon }
import ./analysis
import ./parts { Letter }
import ./plan_edits
import ./setup { Slot }
import ./study
import ./suggestions { Suggestion }
import ./wording { move_text, ordinal, signed }

pub view SuggestionTile() {
  <section class="tile suggestions" tabindex="-1">
    <header>
      <h2>"Suggested swaps"</h2>
      if not analysis.suggestions.is_empty() {
        <small class="muted">"point at one to preview it"</small>
      }
    </header>
    if not analysis.suggestions.is_empty() {
      <ul>
        for at, suggestion in analysis.suggestions key at {
          <SuggestionRow suggestion={suggestion}/>
        }
      </ul>
    } else if study.plan.servings.is_empty() {
      <p class="verdict">"Fill some positions, and swaps that even them out will appear here."</p>
    } else if analysis.balance.imbalance() == 0 {
      <p class="verdict success">
        <Icon name={icons.badge_check}/>"These orders are as even as they can be."
      </p>
    } else {
      <p class="verdict">
        "No single swap was found that helps. “Even out” tries many at once, though exclusions, "
        "pins, served sessions or the study's size may put 0 out of reach."
      </p>
    }
  </section>
}

view SuggestionRow(suggestion: Suggestion) {
  <li
    on.pointerenter={analysis.consider(suggestion.move)}
    on.pointerleave={analysis.consider(none)}
  >
    <span class="move">
      match suggestion.move {
        :swap(from, to) => {
          <ServingLabel slot={from}/>
          <Icon name={icons.arrow_left_right}/>
          <ServingLabel slot={to}/>
        }
        :put(slot, sample) => {
          <ServingLabel slot={slot}/>
          <Icon name={icons.arrow_right}/>
          <span class="serving">
            <Letter sample={sample}/><span>"{study.setup.sample_name(sample)} instead"</span>
          </span>
        }
      }
    </span>
    <b class="gain success">
      {signed(suggestion.balance.imbalance() - analysis.balance.imbalance())}
    </b>
    <button
      class="small"
      aria-label={move_text(study.plan, suggestion.move)}
      on.focus={analysis.consider(suggestion.move)}
      on.blur={analysis.consider(none)}
      on.click={plan_edits.make_move(suggestion.move)}
    >
      if suggestion.move is :swap(_, _) { "Swap" } else { "Replace" }
    </button>
  </li>
}

view ServingLabel(slot: Slot) {
  sample = study.plan.sample_at(slot) else return

  <span class="serving">
    <Letter sample={sample}/>
    <span>{study.setup.panelist_name(slot.panelist)}</span>
    <small>
      if study.setup.sessions > 1 { "S{slot.session + 1} · " }
      {ordinal(slot.position)}
    </small>
  </span>
}
