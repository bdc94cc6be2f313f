// What could be done for a route that's late or uncovered.
import widgets/toasts
import ../board_store
import ../rules/forecast { deepest_snow }
import ../rules/model { Route }
import ../rules/offer { Offer }
import ../rules/promises { is_just_crewed, is_just_sent }
import ../rules/relief { Relief }
import ../rules/service { Service }
import ../rules/shortlist
import ../rules/spares
import ./words

pub view Advice(route: Route) {
  live rows = shortlist.for_route(route, board_store.board)
  live protected = spares.held_back(route, board_store.board)

  <div class="advice">
    <h3>"Who can spare a truck?"</h3>
    if @rows.is_empty() {
      <p class="nothing">
        "No one truck that can be spared would help. "
        "Try “Plan the district”, add trucks, or move them by hand."
      </p>
    } else {
      <ul>
        for rank, row in @rows key row.truck().id {
          is_best = row.is_highlighted(rank)
          match row {
            :send(offer) => <OfferRow offer={offer} route={route} is_best={is_best}/>
            :crew(idle) => <ReliefRow idle={idle} route={route} is_best={is_best}/>
          }
        }
      </ul>
    }
    if not @protected.is_empty() {
      <p class="protected muted">
        "Not asked, since they matter as much or more and would miss their targets: "
        "{@protected.map(other => "{other.name}").join(", ")}."
      </p>
    }
  </div>
}

view OfferRow(offer: Offer, route: Route, is_best: Bool) {
  // The row changes the board only by way of `send`.
  claim never uses Storage.set except [send]

  <li>
    <div>
      <div class="row">
        <strong class="offer">
          "{offer.truck.name} from {offer.donor?.route.name else "the yard"}"
        </strong>
        if is_best { <span class="badge primary">"Best to spare"</span> }
        if offer.needs_partners {
          <span class="badge warning">"Helps once more trucks join it"</span>
        }
        if offer.uncovers_donor() and offer.donor is some(donor) {
          <span class="badge danger">"Leaves {donor.route.name} unplowed"</span>
        }
      </div>
      <Effect route={route} service={offer.outcome}/>
      if offer.donor is some(donor) { <Effect route={donor.route} service={donor.after}/> }
    </div>
    <button
      class.primary={is_best}
      aria-label="Send {offer.truck.name} to {route.name}"
      on.click={send(offer, route)}
    >
      "Send {offer.truck.name}"
    </button>
  </li>
}

view ReliefRow(idle: Relief, route: Route, is_best: Bool) {
  // The row changes the board only by way of `crew`.
  claim never uses Storage.set except [crew]

  <li>
    <div>
      <strong class="relief">
        {idle.truck.name}
        if relief.donor_of(idle.truck, route, board_store.board) is some(donor) {
          " on {donor.name}"
        }
        " has no driver, and {idle.driver.name} is free"
      </strong>
      <Effect route={route} service={idle.outcome}/>
    </div>
    <button
      class.primary={is_best}
      aria-label="Crew {idle.truck.name} for {route.name}"
      on.click={crew(idle, route)}
    >
      "Crew {idle.truck.name}"
    </button>
  </li>
}

view Effect(route: Route, service: Service) {
  <p class="effect" data-status={service.status(route)}>
    "{route.name} → " <b>{words.verdict(service, route)}</b>
    ", "
    <span>
      if service.gap_minutes() is some(gap) { "every {gap} min, " }
      "{deepest_snow(service, board_store.board.storm)} in deep"
    </span>
  </p>
}

fn send(offer: Offer, route: Route) {
  was_sent = board_store.change_unless_stale(board => {
    claim is_just_sent(offer, route, old board, board)

    spares.accept(edit board, offer, route)
  })

  if was_sent { toasts.show("Sent {offer.truck.name} to {route.name}.") }
}

fn crew(idle: Relief, route: Route) {
  was_crewed = board_store.change_unless_stale(board => {
    claim is_just_crewed(idle, route, old board, board)

    relief.accept(edit board, idle, route)
  })

  if was_crewed {
    toasts.show("{idle.driver.name} is driving {idle.truck.name} on {route.name}.")
  }
}
