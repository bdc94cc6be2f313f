// The district at a glance.
import ../board_store
import ../rules/report

pub view Summary() {
  live totals = report.totals(board_store.board)

  <dl class="summary">
    <div>
      <dt>"Routes on target"</dt>
      <dd class.is-short={@totals.on_target < board_store.reports.size}>
        "{@totals.on_target} " <small>"of {board_store.reports.size}"</small>
      </dd>
    </div>
    <div>
      <dt>"Trucks plowing"</dt>
      <dd>"{@totals.plowing} " <small>"of {board_store.board.trucks.size}"</small></dd>
    </div>
    <div>
      <dt>"Salt for the storm"</dt>
      <dd>
        "{@totals.salt_tons.with_commas()} "
        <small>
          if @totals.salt_tons == 1 { "ton" } else { "tons" }
        </small>
      </dd>
    </div>
    if @totals.snowiest is some(worst) {
      <div>
        <dt>"Deepest snow"</dt>
        <dd>"{worst.deepest_snow} " <small>"in, on {worst.route.name}"</small></dd>
      </div>
    }
  </dl>
}
