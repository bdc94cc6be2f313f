// The sums behind a route's figures, so that a supervisor can check them.
import icons { Icon }
import widgets/dialog
import ../board_store
import ../rules/circuit { Circuit }
import ../rules/model { Route }
import ../rules/report { RouteReport }
import ./depth_chart { DepthChart }
import ./words { amount }

pub view Working(report: RouteReport, on.close) {
  live route = report.route
  live storm = board_store.board.storm

  <dialog.Dialog class="working" aria-label="The math for {@route.name}" on.close={on.close()}>
    <header>
      <h2>{@route.name}</h2>
      <button class="ghost icon" aria-label="Close" on.click={on.close()}>
        <Icon name={icons.x}/>
      </button>
    </header>
    <dl>
      match report.service {
        :uncovered(missing) => <Step title="Plows" answer="{missing} short">
          "A team needs a plow for each lane, and has {@route.lanes - missing} of {@route.lanes}."
        </Step>
        :covered(cover) => {
          <CircuitSteps route={@route} circuit={cover.circuit}/>
          <Step title="Between passes" answer="{cover.gap_minutes} min">
            "{cover.circuit.minutes()} min ÷ {cover.teams.with_noun("team", "teams")}. The target is {@route.target_minutes} min."
          </Step>
        }
      }
      <Step title="Deepest snow" answer="{report.deepest_snow} in">
        if report.service.gap_minutes() is some(gap) and gap < @storm.hours * 60 {
          "{gap} min"
        } else {
          "The whole {@storm.hours}-hour storm"
        }
        " at {@storm.inches_an_hour} in/h."
      </Step>
    </dl>
    <DepthChart report={report} storm={@storm}/>
    <small class="muted">"Times and depths are rounded up."</small>
  </dialog.Dialog>
}

view CircuitSteps(route: Route, circuit: Circuit) {
  <Step title="Plowing" answer="{circuit.plow_minutes} min">
    "{amount(route.miles * 2)} mi out and back, at the slowest plow's {circuit.mph} mph."
  </Step>
  <Step title="Refills" answer={circuit.trips.with_noun("trip", "trips")}>
    "Each plow spreads {circuit.salt_pounds.with_commas()} lb, at {route.salt_rate} lb a mile. "
    "The smallest hopper holds {circuit.hopper_pounds.with_commas()} lb, and trips count whole."
  </Step>
  <Step title="Each trip" answer="{circuit.trip_minutes} min">
    "{amount(route.shed_miles * 2)} mi to the shed and back, and {board_store.board.storm.load_minutes} min to load."
  </Step>
  <Step title="Circuit" answer="{circuit.minutes()} min">
    "{circuit.plow_minutes} min + {circuit.trips} × {circuit.trip_minutes} min."
  </Step>
}

view Step(title: Str, answer: Str, children: view()) {
  <div class="step">
    <dt>{title}</dt><dd class="how muted">children()</dd><dd class="answer">{answer}</dd>
  </div>
}
