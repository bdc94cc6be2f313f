// What could be done for a route that's late or uncovered.
import widgets/toasts
import ../board_store
import ../rules/model { Route }
import ../rules/offer { Offer }
import ../rules/promises { is_just_crewed, is_just_sent }
import ../rules/crewing { Crew }
import ../rules/service { Service }
import ../rules/shortlist
import ../rules/spares
import ./words

pub view Advice(route: Route) {
  live rows = shortlist.for_route(route, board_store.board)
  live not_asked = spares.not_asked(route, board_store.board)

  <div class="advice">
    <h3>"Who can spare a truck?"</h3>
    if @rows.is_empty() {
      <p class="nothing">
        "No one truck that can be spared would help. "
        "Try “Plan the district”, add trucks, or move them by hand."
      </p>
    } else {
      <ul>
        for rank, row in @rows key row.truck().id {
          is_highlighted = row.is_highlighted(rank)
          match row {
            :send(offer) => <OfferRow offer={offer} route={route} is_highlighted={is_highlighted}/>
            :crew(crew) => <CrewRow crew={crew} route={route} is_highlighted={is_highlighted}/>
          }
        }
      </ul>
    }
    if not @not_asked.is_empty() {
      <p class="not-asked muted">
        "Not asked, since they matter as much or more and would miss their targets: "
        "{@not_asked.map(other => "{other.name}").join(", ")}."
      </p>
    }
  </div>
}

view OfferRow(offer: Offer, route: Route, is_highlighted: Bool) {
  // The row changes the board only by way of `press_send`.
  claim never uses Storage.set except [press_send]

  <li>
    <div>
      <div class="row">
        <strong class="offer">
          "{offer.truck.name} from {offer.donor?.route.name else "the yard"}"
        </strong>
        if is_highlighted { <span class="badge primary">"Best to spare"</span> }
        if offer.needs_partners {
          <span class="badge warning">"Helps once more trucks join it"</span>
        }
        if offer.uncovers_donor() and offer.donor is some(donor) {
          <span class="badge danger">"Leaves {donor.route.name} unplowed"</span>
        }
      </div>
      <Effect route={route} service={offer.outcome}/>
      if offer.donor is some(donor) { <Effect route={donor.route} service={donor.after}/> }
    </div>
    <button
      class.primary={is_highlighted}
      aria-label="Send {offer.truck.name} to {route.name}"
      on.click={press_send(offer, route)}
    >
      "Send {offer.truck.name}"
    </button>
  </li>
}

view CrewRow(crew: Crew, route: Route, is_highlighted: Bool) {
  // The row changes the board only by way of `press_crew`.
  claim never uses Storage.set except [press_crew]

  <li>
    <div>
      <strong class="crewing">
        {crew.truck.name}
        if crewing.donor_of(crew.truck, route, board_store.board) is some(donor) {
          " on {donor.name}"
        }
        " has no driver, and {crew.driver.name} is free"
      </strong>
      <Effect route={route} service={crew.outcome}/>
    </div>
    <button
      class.primary={is_highlighted}
      aria-label="Crew {crew.truck.name} for {route.name}"
      on.click={press_crew(crew, route)}
    >
      "Crew {crew.truck.name}"
    </button>
  </li>
}

view Effect(route: Route, service: Service) {
  <p class="effect" data-status={service.status(route)}>
    "{route.name} → " <b>{words.verdict(service, route)}</b>
    ", "
    <span>
      if service is :covered(_) { "{words.passes(service)}, " }
      {words.depth(service, board_store.board.storm)}
    </span>
  </p>
}

fn press_send(offer: Offer, route: Route) {
  was_sent = board_store.change_unless_stale(board => {
    claim is_just_sent(offer, route, old board, board)

    spares.accept(edit board, offer, route)
  })

  if was_sent { toasts.show("Sent {offer.truck.name} to {route.name}.") }
}

fn press_crew(crew: Crew, route: Route) {
  was_crewed = board_store.change_unless_stale(board => {
    claim is_just_crewed(crew, route, old board, board)

    crewing.accept(edit board, crew, route)
  })

  if was_crewed {
    toasts.show("{crew.driver.name} is driving {crew.truck.name} on {route.name}.")
  }
}
