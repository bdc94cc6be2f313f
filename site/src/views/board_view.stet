// The routes and the yard, between which trucks are dragged.
import icons { Icon }
import extra/sortable
import ../board_store
import ../rules/model { RouteId, Truck, TruckId }
import ./aiming { aiming }
import ./district_plan { PlanDistrict }
import ./drivers { Drivers }
import ./route_card { RouteCard }
import ./route_form { RouteForm }
import ./shortfalls { Shortfalls }
import ./truck_card { TruckList }
import ./truck_form { TruckForm }

pub view BoardView() {
  // A truck's form is kept here, since another tab may remove the route that it was opened from.
  var edited: Truck? = none

  // The yard's list comes first, and then each route's.
  live places: List<RouteId?> = [none] + board_store.reports.map(report => some(report.route.id))
  live trucks = @places.map(place => board_store.board.trucks.filter(truck => truck.route == place))
  live lists = sortable.board(
    @trucks,
    truck => Int(truck.id),
    truck => "truck {truck.name}",
    flow: :across,
    on.move: drop(value),
  )
  live aim = aiming(@lists)

  fn drop(move: sortable.Move<Int>) {
    if @aim.is_astray { return }
    place = @places[move.to.list]
    board_store.change(board => {
      board.assign(TruckId(move.id), place)
      board.list_before(TruckId(move.id), move.before.map(id => TruckId(id)))
    })
  }

  <div class="board">
    <div class="stack">
      <div class="row">
        <p class="hint muted">
          "Drag trucks between routes. Press a truck's "
          <Icon name={icons.wrench}/>
          " wrench to mark it broken, and see who can spare another."
        </p>
        <AddRoute/>
      </div>
      <div class="planning row screen-only"><PlanDistrict/><Shortfalls/></div>
      if board_store.reports.is_empty() {
        <p class="panel empty">
          "There are no routes yet. Add one, and then give it trucks and drivers."
        </p>
      }
      for index, report in board_store.reports key report.route.id {
        <RouteCard report={report} data-list={index + 1}>
          // allow(old-index): A drop is worked out from the lists as they are at that moment.
          <TruckList
            lists={@lists}
            aim={@aim}
            index={index + 1}
            label="Trucks on {report.route.name}"
            on.open={@edited = value}
          />
        </RouteCard>
      }
    </div>
    <aside class="stack">
      <section class="panel stack" id="yard" data-list="0">
        <header><h2>"Yard"</h2><AddTruck/></header>
        <TruckList
          lists={@lists}
          aim={@aim}
          index={0}
          label="Trucks in the yard"
          on.open={@edited = value}
        />
      </section>
      <Drivers/>
    </aside>
  </div>
  if @edited is some(opened) { <TruckForm opened={opened} on.close={@edited = none}/> }
}

view AddRoute() {
  var is_open = false

  <button class="add" on.click={@is_open = true}><Icon name={icons.plus}/>"Add route"</button>
  if @is_open { <RouteForm opened={none} on.close={@is_open = false}/> }
}

view AddTruck() {
  var is_open = false

  <button class="small" on.click={@is_open = true}><Icon name={icons.plus}/>"Add truck"</button>
  if @is_open { <TruckForm opened={none} on.close={@is_open = false}/> }
}
