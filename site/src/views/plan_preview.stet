// A plan's changes, and each route before and after. It's drawn from the plan's own two boards,
// since another tab may change the one on the screen.
import fields
import extra/data_table { column }
import ../rules/board { Board }
import ../rules/model { Route, Storm, Truck, TruckId }
import ../rules/planning/outlook { Outlook }
import ../rules/planning/preview { Change }
import ../rules/planning/proposal { Objection, Proposal }
import ../rules/planning/selection { Selection }
import ../rules/service { Service }
import ./words

pub view PlanPreview(selection: Selection, on.tick: (TruckId, Bool)) {
  live proposal = selection.proposal
  live changes = preview.changes(@proposal)
  live ticked = @changes.count(change => selection.is_ticked(change.was.id))

  <h3 aria-live="polite">
    if @ticked < @changes.size { "{@ticked} of " }
    {@changes.size.with_noun("change", "changes")}
  </h3>
  if @changes.any(change => change.now.driver is none) {
    <p class="paired muted">
      "When a driver leaves a sound truck for another, both lines share a tick."
    </p>
  }
  <ol class="changes">
    for change in @changes key change.was.id {
      is_ticked = selection.is_ticked(change.was.id)
      <li class.left-out={not is_ticked}>
        <label>
          <input type="checkbox" checked={is_ticked} on.change={on.tick((change.was.id, checked))}/>
          <span>
            <strong>{truck_and_driver(change.now, @proposal.after)}</strong>
            " {journey(change, @proposal.before)}."
            if handover(change, @proposal) is some(text) {
              <span class="handover">" {text}."</span>
            }
          </span>
        </label>
      </li>
    }
  </ol>
  <h3>"Routes"</h3>
  <RouteTable routes={preview.routes(selection)} storm={@proposal.before.storm}/>
}

pub view PlanWarnings(selection: Selection) {
  live uncovered = preview.routes(selection).filter(outlook => outlook.gets_uncovered())
  live has_ticks = selection.after != selection.proposal.before

  <div class="warnings" role="status">
    if @has_ticks and selection.objection() is some(objection) {
      <p class="alert warning objection">"These changes can't be applied. {reason(objection)}."</p>
    }
    for outlook in @uncovered key outlook.route.id {
      <p class="alert danger uncovering">"Leaves {outlook.route.name} unplowed"</p>
    }
  </div>
}

fn reason(objection: Objection) -> Text {
  match objection {
    :robs(giver, taker) =>
      "{giver.name} would give a truck or driver to {taker.name}, and miss its own target"
    :abandons(route) => "{route.name} would be uncovered without covering a road that matters more"
    :gains_nothing => "By themselves, they don't improve on the board"
  }
}

fn truck_and_driver(truck: Truck, board: Board) -> Text {
  driver = board.driver(truck.driver) else return "{truck.name}, empty,"
  "{truck.name}, with {driver.name},"
}

fn journey(change: Change, board: Board) -> Text {
  if change.now.route == change.was.route { return "stays {whereabouts(change.was, board)}" }
  "goes from {place(change.was, board)} to {place(change.now, board)}"
}

// Says where a new driver comes from, or where the old one goes.
fn handover(change: Change, proposal: Proposal) -> Text? {
  if change.now.driver == change.was.driver { return none }
  if proposal.before.driver(change.was.driver) is some(leaver) {
    next = proposal.after.truck_of(leaver.id) else panic("a driver left a truck for no other")
    return "{leaver.name} leaves it for {next.name}"
  }

  driver = proposal.after.driver(change.now.driver) else panic("a truck has no new driver")
  last = proposal.before.truck_of(driver.id) else return "New driver: {driver.name} had no truck"
  state = if last.is_broken { "broken " } else { "" }
  "New driver: {driver.name} leaves {last.name}, {state}{whereabouts(last, proposal.before)}"
}

fn place(truck: Truck, board: Board) -> Text { "{board.route(truck.route)?.name else "the yard"}" }

fn whereabouts(truck: Truck, board: Board) -> Text {
  "{if truck.route is none { "in" } else { "on" }} {place(truck, board)}"
}

// A row is its route's position in the list.
data Row { at: Int, route: Text }

Row is fields.Fields

view RouteTable(routes: List<Outlook>, storm: Storm) {
  live columns = [
    column("route", "Route", sortable: false),
    column("before", "Before", sortable: false, has_data: false),
    column("after", "After", sortable: false, has_data: false),
  ]
  live rows = List.filled_by(routes.size, at => Row { at, route: routes[at].route.name })
  live sheet = data_table.table(@rows, row => "{row.at}", @columns, is_paged: false)

  <data_table.Table table={@sheet} label="Routes before and after" class="outlooks">
    view cell(row, field) {
      outlook = routes.get(row.at) else return
      match field {
        "before" => <Figures route={outlook.route} service={outlook.before} storm={storm}/>
        "after" => <Figures route={outlook.route} service={outlook.after} storm={storm}/>
        else => <RouteName outlook={outlook}/>
      }
    }
  </data_table.Table>
}

view RouteName(outlook: Outlook) {
  <div class="name">
    <b>{outlook.route.name}</b>
    if outlook.gets_uncovered() {
      " " <span class="worse badge danger">"Left unplowed"</span>
    } else if outlook.gets_worse() {
      " " <span class="worse badge warning">"Gets worse"</span>
    }
  </div>
}

view Figures(route: Route, service: Service, storm: Storm) {
  <div class="outlook" data-status={service.status(route)}>
    <b>{words.verdict(service, route)}</b>
    " "
    <span>"{words.passes(service)},"</span>
    " "
    <span>{words.depth(service, storm)}</span>
  </div>
}
