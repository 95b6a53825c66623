// Starting a new study, and keeping studies in files.
import browser
import icons { Icon }
import json
import uploads
import widgets/dialog
import widgets/menus
import widgets/toasts
import ./analysis
import ./example
import ./plan { Plan }
import ./screens { Screen }
import ./setup { Setup }
import ./study

fn blank_study() -> Plan { Plan(Setup { balances_sessions: true }) }

// Undo doesn't outlast a reload, so this asks first unless there's nothing of hers to lose.
fn switch_to(next: Plan, screen: Screen) {
  is_disposable = [example.plan(), blank_study(), Plan(Setup {})].has(study.plan)
  detail = "This browser keeps one study at a time. To keep this one too, save it to a file first."
  if is_disposable
      or await dialog.confirm(
        "Replace “{study.title}”?",
        detail,
        accept: "Replace",
        is_destructive: true,
      ) {
    study.replace_plan(next)
    analysis.set_scope(none)
    screens.show(screen)
  }
}

action start(next: Plan, screen: Screen) {
  skip if running

  await switch_to(next, screen)
}

action open_file(file: File) {
  skip if running

  if await Files.read_text(file) is some(text) and json.try_decode<Plan>(text) is some(opened) {
    await switch_to(opened, :orders)
  } else {
    toasts.show("That file isn't a valid study, so nothing was changed.", kind: :error)
  }
}

fn save_file() {
  Files.download(File([json.encode(study.plan)], "{study.title}.json"))
}

pub view FileMenu() {
  <menus.Menu class="ghost">
    view label() { <Icon name={icons.file_plus}/><span>"New"</span> }
    <menus.MenuItem on.click={start(blank_study(), :setup)}>"Blank study"</menus.MenuItem>
    <menus.MenuItem on.click={start(example.plan(), :orders)}>"The example"</menus.MenuItem>
  </menus.Menu>
  <uploads.FileButton
    class="ghost"
    accept=".json"
    multiple={false}
    on.files={for file in value { open_file(file) }}
  >
    <Icon name={icons.folder_open}/><span>"Open"</span>
  </uploads.FileButton>
  <button class="ghost" on.click={save_file()}>
    <Icon name={icons.download}/><span>"Save to file"</span>
  </button>
}
