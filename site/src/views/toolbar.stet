// The buttons that act on the whole board.
import icons { Icon }
import ../board_store
import ../playback
import ./board_menu { BoardMenu }

pub view Toolbar() {
  live play_label = if playback.is_playing { "Pause the plows" } else { "Run the plows" }

  <div class="tools screen-only">
    <button
      class="ghost icon"
      aria-label={@play_label}
      data-tip={@play_label}
      on.click={playback.toggle()}
    >
      <Icon name={if playback.is_playing { icons.pause } else { icons.play }}/>
    </button>
    <button
      class="ghost icon"
      aria-label="Undo"
      data-tip="Undo"
      disabled={not board_store.can_undo}
      on.click={board_store.undo()}
    >
      <Icon name={icons.undo_2}/>
    </button>
    <button
      class="ghost icon"
      aria-label="Redo"
      data-tip="Redo"
      disabled={not board_store.can_redo}
      on.click={board_store.redo()}
    >
      <Icon name={icons.redo_2}/>
    </button>
    <BoardMenu/>
  </div>
}
