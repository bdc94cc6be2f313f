// The district at a glance.
import ../plan
import ../rules/report

pub view Summary() {
  live totals = report.totals(plan.board)

  <dl class="summary">
    <div>
      <dt>"Routes on target"</dt>
      <dd class.is-short={@totals.on_target < plan.reports.size}>
        "{@totals.on_target} " <small>"of {plan.reports.size}"</small>
      </dd>
    </div>
    <div>
      <dt>"Trucks plowing"</dt>
      <dd>"{@totals.plowing} " <small>"of {plan.board.trucks.size}"</small></dd>
    </div>
    <div>
      <dt>"Salt for the storm"</dt>
      <dd>
        "{@totals.salt_tons.with_commas()} "
        <small>
          if @totals.salt_tons == 1 { "ton" } else { "tons" }
        </small>
      </dd>
    </div>
    if @totals.snowiest is some(worst) {
      <div>
        <dt>"Deepest snow"</dt>
        <dd>"{worst.deepest_snow} " <small>"in, on {worst.route.name}"</small></dd>
      </div>
    }
  </dl>
}
