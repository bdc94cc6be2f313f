// The routes that are uncovered or late, each a way to its card.
import ../board_store
import ../rules/model { Route }
import ../rules/report
import ./route_card { card_id }
import ./words

pub view Shortfalls() {
  live short = report.off_target(board_store.reports)

  if not @short.is_empty() {
    <ul class="shortfalls" aria-label="Routes that are uncovered or late">
      for line in @short key line.route.id {
        <li data-status={line.status}>
          <button class="small" on.click={go_to(line.route)}>
            <span>"{line.route.name} " <b>{words.verdict(line.service, line.route)}</b></span>
          </button>
        </li>
      }
    </ul>
  }
}

fn go_to(route: Route) {
  Window.focus(card_id(route))
  Window.scroll_to(card_id(route))
}
