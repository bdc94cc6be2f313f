// The trucks on a route or in the yard, each as a card that can be dragged to another.
import calls
import icons { Icon }
import widgets/menus
import ../board_store
import ../rules/duty { Duty }
import ../rules/model { DriverId, RouteId, Truck }
import ./dragging { DragList, dragging }
import ./words { amount }

// The place is a route, or none for the yard.
pub view TruckList(drag: dragging, place: RouteId?, label: Str, on.open: Truck) {
  <DragList drag={drag} place={place} label={label} class="trucks">
    view card(truck) { <TruckCard truck={truck} on.open={on.open(truck)}/> }
  </DragList>
}

view TruckCard(truck: Truck, on.open) {
  live job = Duty(truck, board_store.board)
  var refusal: calls.CallError? = none

  // The second half of a double click would put the truck back as it was, so it changes nothing.
  // But any press clears the notice of a refusal, so it has to give that again.
  fn press_wrench(click: PointerEvent) {
    if click.click_count <= 1 {
      @refusal = none
      toggle_broken(truck) catch e { @refusal = e }
    }

    if @refusal is some(refusal) { fail refusal }
  }

  <div class="truck" id="truck-{Int(truck.id)}" data-duty={@job.name}>
    <div class="about">
      <div class="crew">
        <b class="number">{truck.name}</b>" {board_store.board.driver(truck.driver)?.name else ""}"
      </div>
      <small class="muted">"{truck.mph} mph · {amount(truck.hopper_tons)}-ton hopper"</small>
      <small class="duty">
        {@job.label()}
        if @job is :plowing(place) and place.holds_others_up { <em>" · slowest"</em> }
      </small>
    </div>
    <div class="buttons">
      <TruckMenu truck={truck} on.open={on.open()}/>
      <button
        class="ghost icon small"
        aria-label="Mark {truck.name} {if truck.is_broken { "repaired" } else { "broken" }}"
        data-tip={if truck.is_broken { "Mark repaired" } else { "Mark broken" }}
        on.click={press_wrench(event)}
      >
        <Icon name={icons.wrench}/>
      </button>
    </div>
  </div>
}

view TruckMenu(truck: Truck, on.open) {
  <menus.Menu class="ghost icon small" aria-label="Options for {truck.name}">
    view label() { <Icon name={icons.ellipsis}/> }
    <menus.Submenu>
      view label() { "Send to" }
      for route in board_store.reports.map(report => report.route) {
        <menus.RadioItem checked={truck.route == route.id} on.click={assign(truck, route.id)}>
          {route.name}
        </menus.RadioItem>
      }
      <menus.RadioItem checked={truck.route is none} on.click={assign(truck, none)}>
        "The yard"
      </menus.RadioItem>
    </menus.Submenu>
    <menus.Submenu>
      view label() { "Driver" }
      for driver in board_store.board.drivers {
        <menus.RadioItem checked={truck.driver == driver.id} on.click={seat(truck, driver.id)}>
          {driver.name}
          if board_store.board.truck_of(driver.id) is some(other) and other.id != truck.id {
            <span class="muted">" (leaves {other.name})"</span>
          }
        </menus.RadioItem>
      }
      <menus.RadioItem checked={truck.driver is none} on.click={seat(truck, none)}>
        "Nobody"
      </menus.RadioItem>
    </menus.Submenu>
    <menus.MenuItem on.click={on.open()}>"Edit truck"</menus.MenuItem>
  </menus.Menu>
}

fn toggle_broken(truck: Truck) {
  board_store.change(board => board.set_broken(truck.id, not truck.is_broken))
}

fn assign(truck: Truck, route: RouteId?) {
  board_store.change(board => board.assign(truck.id, route))
}

fn seat(truck: Truck, driver: DriverId?) {
  board_store.change(board => board.seat(truck.id, driver))
}
