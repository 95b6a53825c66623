// What the two printable screens share.
import ./parts { SessionPicker }
import ./screens
import ./study

// None stands for all of them.
var chosen: Int? = none

live only_session = if @chosen is some(session) and session < study.setup.sessions {
  some(session)
} else {
  none
}

pub live sessions = List
  .filled_by(study.setup.sessions, session => Int(session))
  .filter(session => @only_session is none or @only_session == session)
  .filter(session => study.plan.has_serving_in(session))

// Only `children` is printed.
pub view PrintScreen(title: Str, summary: Str, controls: view(), children: view()) {
  live gaps =
    study.plan.empty_slots().count(slot => @only_session is none or @only_session == slot.session)

  <div class="printable">
    <header class="screen-head">
      <hgroup><h1>{title}</h1><p>{summary}</p></hgroup>
      <div class="row">
        if study.setup.sessions > 1 {
          <SessionPicker
            aria-label="Sessions to print"
            sessions={study.setup.sessions}
            chosen={@only_session}
            on.pick={@chosen = value}
          />
        }
        controls()
      </div>
    </header>
    if @sessions.is_empty() {
      <div class="empty">
        <p>"There's nothing to print until some positions are filled."</p>
        <button on.click={screens.show(:orders)}>"Go to the orders"</button>
      </div>
    } else {
      if @gaps > 0 {
        <p class="alert warning">
          "{@gaps.with_noun("position is", "positions are")} still empty."
        </p>
      }
      children()
    }
  </div>
}
