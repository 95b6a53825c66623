// The screen that prints the panelists' sheets.
import icons { Icon }
import ./answer_key { edition }
import ./printing { PrintScreen }
import ./setup { Language }
import ./setup_edits { change_setup }
import ./sheet_card { SheetCard }
import ./sheets { session_sheets }
import ./study

pub view SheetsScreen() {
  live sheet_count = printing.sessions.sum(session => session_sheets(study.plan, session).size)

  <PrintScreen
    title="Serving sheets"
    summary="For the panelists: a page each per session, with codes and no names."
  >
    view controls() {
      <select
        aria-label="Language of the sheets"
        value={study.setup.language}
        on.change={change_setup(it => it.language = value)}
      >
        for language in Language.all { <option value={language.name}>{language.label}</option> }
      </select>
      <button class="primary" disabled={@sheet_count == 0} on.click={Window.print()}>
        <Icon name={icons.printer}/>"Print {@sheet_count.with_noun("sheet", "sheets")}"
      </button>
    }
    <label>
      <input
        type="checkbox"
        role="switch"
        checked={study.setup.pauses_after_all}
        on.change={change_setup(it => it.pauses_after_all = checked)}
      />
      "Pause after every serving, so that heavy scents don't stand out"
    </label>
    <div class="sheets">
      for session in printing.sessions {
        stamp = edition(study.plan, session)
        for sheet in session_sheets(study.plan, session) key sheet.panelist {
          <SheetCard sheet={sheet} edition={stamp} language={study.setup.language}/>
        }
      }
    </div>
  </PrintScreen>
}
