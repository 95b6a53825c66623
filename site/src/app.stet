// A planner for the orders in which a panel smells its samples.
import icons { Icon }
import widgets/dialog
import widgets/shortcuts { Command }
import widgets/tabs
import widgets/toasts
import widgets/tooltips
import ./file_menu { FileMenu }
import ./key_screen { KeyScreen }
import ./orders_screen { OrdersScreen }
import ./screens { Screen }
import ./setup_screen { SetupScreen }
import ./sheets_screen { SheetsScreen }
import ./study
import ./unread { UnreadStudies }

type Shortcut = undo | redo

const commands: List<Command<Shortcut>> = [
  Command { id: :undo, label: "Undo", keys: "mod+z" },
  Command { id: :redo, label: "Redo", keys: "mod+shift+z" },
]

view Page() {
  var listener = shortcuts.Listener()

  fn press(event: KeyEvent) {
    shortcut = @listener.press(event, commands) else return
    match shortcut {
      :undo => study.undo_step()
      :redo => study.redo_step()
    }
  }

  <div class="app" on.keydown={press(event)}>
    <header class="top-bar">
      <span class="wordmark"><Icon name={icons.flower_2}/>"Smelling Panel Orders"</span>
      <tabs.Tabs
        id="screens"
        aria-label="Steps"
        items={Screen.all}
        selected={screens.current}
        on.select={screens.show(value)}
      >
        view label(screen) { {screen.label} }
      </tabs.Tabs>
      <div class="top-actions"><UndoButtons/><FileMenu/></div>
    </header>
    <main>
      <UnreadStudies/>
      <tabs.Panel id="screens">
        match screens.current {
          :setup => <SetupScreen/>
          :orders => <OrdersScreen/>
          :sheets => <SheetsScreen/>
          :answer_key => <KeyScreen/>
        }
      </tabs.Panel>
    </main>
    <dialog.ConfirmDialog/>
    <toasts.ToastList/>
    <tooltips.Tooltips/>
  </div>
}

view UndoButtons() {
  <button
    class="ghost icon"
    aria-label="Undo"
    data-tip="Undo"
    disabled={not study.can_undo}
    on.click={study.undo_step()}
  >
    <Icon name={icons.undo_2}/>
  </button>
  <button
    class="ghost icon"
    aria-label="Redo"
    data-tip="Redo"
    disabled={not study.can_redo}
    on.click={study.redo_step()}
  >
    <Icon name={icons.redo_2}/>
  </button>
}
