// The buttons that act on the whole board.
import icons { Icon }
import ../plan

pub view Toolbar() {
  <div class="row screen-only">
    <button
      class="ghost icon"
      aria-label="Undo"
      data-tip="Undo"
      disabled={not plan.can_undo}
      on.click={plan.undo()}
    >
      <Icon name={icons.undo_2}/>
    </button>
    <button
      class="ghost icon"
      aria-label="Redo"
      data-tip="Redo"
      disabled={not plan.can_redo}
      on.click={plan.redo()}
    >
      <Icon name={icons.redo_2}/>
    </button>
  </div>
}
