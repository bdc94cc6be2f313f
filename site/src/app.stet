// A storm board, on which a highway supervisor assigns plows to routes.
import icons { Icon }
import widgets/shortcuts { Command }
import widgets/toasts
import widgets/tooltips
import ./plan
import ./views/board_view { BoardView }
import ./views/storm_sliders { StormSliders }
import ./views/summary { Summary }
import ./views/toolbar { Toolbar }

type Shortcut = undo | redo

const commands = [
  Command { id: Shortcut.undo, label: "Undo", keys: "mod+z" },
  Command { id: Shortcut.redo, label: "Redo", keys: "mod+shift+z" },
]

view Page() {
  var listener = shortcuts.Listener()

  fn press(key: KeyEvent) {
    match @listener.press(key, commands) else return {
      :undo => plan.undo()
      :redo => plan.redo()
    }
  }

  <div on.keydown={press(event)}>
    <header class="masthead dark">
      <div class="bar"><h1><Icon name={icons.snowflake}/>"Storm Board"</h1><Toolbar/></div>
      <div class="bar"><Summary/><StormSliders/></div>
    </header>
    <main class="stack">
      if plan.is_unreadable {
        <p class="alert warning" role="alert">
          "The saved board couldn't be read, so this is the example."
        </p>
      }
      <BoardView/>
    </main>
    <toasts.ToastList/>
    <tooltips.Tooltips/>
  </div>
}
