// The screen where a study is set up.
import browser
import ./rosters { PanelRoster, SampleRoster }
import ./setup { max_pause_minutes, max_positions, max_sessions }
import ./setup_edits { change_setup }
import ./study

pub view SetupScreen() {
  // What's typed is saved when the focus leaves its field, which a reload wouldn't make it do.
  task save_what_is_typed {
    loop {
      await Window.wait_for(["beforeunload", "pagehide"])
      if document.active_element is some(field) { field.blur() }
    }
  }

  <div class="setup">
    <h1>"Set up the study"</h1>
    <section class="tile settings">
      <label>
        "Title"
        <input
          placeholder="Untitled study"
          value={study.setup.title}
          on.change={change_setup(it => it.title = value.trim())}
        />
      </label>
      <CountField
        label="Sessions"
        count={study.setup.sessions}
        most={max_sessions}
        on.pick={change_setup(it => it.sessions = value)}
      />
      <CountField
        label="Positions per session"
        count={study.setup.positions}
        most={max_positions}
        on.pick={change_setup(it => it.positions = value)}
      />
      <CountField
        label="Minutes of pause"
        count={study.setup.pause_minutes}
        most={max_pause_minutes}
        on.pick={change_setup(it => it.pause_minutes = value)}
      />
      <label class="balancing">
        <input
          type="checkbox"
          role="switch"
          checked={study.setup.balances_sessions}
          on.change={change_setup(it => it.balances_sessions = checked)}
        />
        "Balance each session"
      </label>
    </section>
    <SampleRoster/>
    <PanelRoster/>
  </div>
}

view CountField(label: Str, count: Int, most: Int, on.pick: Int) {
  <label>
    {label}
    <select value={count} on.change={on.pick(value)}>
      for choice in 1..=most { <option value="{choice}">"{choice}"</option> }
    </select>
  </label>
}
