// A storm board, on which a highway supervisor assigns plows to routes.
import icons { Icon }
import ./plan
import ./views/route_card { RouteCard }
import ./views/summary { Summary }

view Page() {
  <div>
    <header class="masthead dark">
      <div class="bar"><h1><Icon name={icons.snowflake}/>"Storm Board"</h1></div>
      <Summary/>
    </header>
    <main class="stack">
      for report in plan.reports key report.route.id { <RouteCard report={report}/> }
    </main>
  </div>
}
