// The routes and the yard, between which trucks are dragged.
import icons { Icon }
import ../board_store
import ../rules/model { Truck }
import ./district_plan { PlanDistrict }
import ./dragging { dragging }
import ./drivers { Drivers }
import ./route_card { RouteCard }
import ./route_form { RouteForm }
import ./shortfalls { Shortfalls }
import ./truck_card { TruckList }
import ./truck_form { TruckForm }

pub view BoardView() {
  // A truck's form is kept here, since another tab may remove the route that it was opened from.
  var edited: Truck? = none
  live drag = dragging()

  <div class="board">
    <div class="stack">
      <div class="row">
        <p class="hint muted">
          "Drag trucks between routes. Press a truck's "
          <Icon name={icons.wrench}/>
          " wrench to mark it broken, and see who can spare another."
        </p>
        <AddRoute/>
      </div>
      <div class="planning row screen-only"><PlanDistrict/><Shortfalls/></div>
      if board_store.reports.is_empty() {
        <p class="panel empty">
          "There are no routes yet. Add one, and then give it trucks and drivers."
        </p>
      }
      for report in board_store.reports key report.route.id {
        <RouteCard report={report}>
          <TruckList
            drag={@drag}
            place={report.route.id}
            label="Trucks on {report.route.name}"
            on.open={@edited = value}
          />
        </RouteCard>
      }
    </div>
    <aside class="stack">
      <section class="panel stack" id="yard">
        <header><h2>"Yard"</h2><AddTruck/></header>
        <TruckList drag={@drag} place={none} label="Trucks in the yard" on.open={@edited = value}/>
      </section>
      <Drivers/>
    </aside>
  </div>
  if @edited is some(opened) { <TruckForm opened={opened} on.close={@edited = none}/> }
}

view AddRoute() {
  var is_open = false

  <button class="add" on.click={@is_open = true}><Icon name={icons.plus}/>"Add route"</button>
  if @is_open { <RouteForm opened={none} on.close={@is_open = false}/> }
}

view AddTruck() {
  var is_open = false

  <button class="small" on.click={@is_open = true}><Icon name={icons.plus}/>"Add truck"</button>
  if @is_open { <TruckForm opened={none} on.close={@is_open = false}/> }
}
