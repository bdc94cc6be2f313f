// A storm board, on which a highway supervisor assigns plows to routes.
import icons { Icon }
import site
import widgets/dialog
import widgets/shortcuts { Command }
import widgets/tabs
import widgets/toasts
import widgets/tooltips
import ./board_store
import ./views/board_view { BoardView }
import ./views/crew_sheet { CrewSheet }
import ./views/storm_sliders { StormSliders }
import ./views/summary { Summary }
import ./views/toolbar { Toolbar }

// As JavaScript, the hardest boards of twenty routes took the search its whole three seconds.
const config = site.Config { wasm: ["site/src/rules/planning/search"] }

// Whatever is pressed, on any screen, the saved board changes only by way of this one function.
claim never uses Storage.set except [board_store.save]

table Screen | label: Str {
  routes     | "Routes"
  crews      | "Crew sheet"
}

type Shortcut = undo | redo

const commands = [
  Command { id: Shortcut.undo, label: "Undo", keys: "mod+z" },
  Command { id: Shortcut.redo, label: "Redo", keys: "mod+shift+z" },
]

view Page() {
  var screen = Screen.routes
  var listener = shortcuts.Listener()

  fn press(key: KeyEvent) {
    match @listener.press(key, commands) else return {
      :undo => board_store.undo()
      :redo => board_store.redo()
    }
  }

  <div on.keydown={press(event)}>
    <header class="masthead dark">
      <div class="bar">
        <h1><Icon name={icons.snowflake}/>"Storm Board"</h1>
        <tabs.Tabs
          id="screens"
          class="screens screen-only"
          aria-label="Views"
          items={Screen.all}
          selected={@screen}
          on.select={@screen = value}
        >
          view label(choice) { {choice.label} }
        </tabs.Tabs>
        <Toolbar/>
      </div>
      <div class="bar"><Summary/><StormSliders/></div>
    </header>
    <main class="stack">
      if board_store.is_unreadable {
        <p class="alert warning" role="alert">
          "The saved board couldn't be read, so this is the example."
        </p>
      }
      <tabs.Panel id="screens" class="screen">
        match @screen {
          :routes => <BoardView/>
          :crews => <CrewSheet/>
        }
      </tabs.Panel>
    </main>
    <dialog.ConfirmDialog/>
    <toasts.ToastList/>
    <tooltips.Tooltips/>
  </div>
}
