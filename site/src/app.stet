// A storm board, on which a highway supervisor assigns plows to routes.
import icons { Icon }
import widgets/toasts
import widgets/tooltips
import ./views/board_view { BoardView }
import ./views/summary { Summary }

view Page() {
  <div>
    <header class="masthead dark">
      <div class="bar"><h1><Icon name={icons.snowflake}/>"Storm Board"</h1></div>
      <Summary/>
    </header>
    <main><BoardView/></main>
    <toasts.ToastList/>
    <tooltips.Tooltips/>
  </div>
}
