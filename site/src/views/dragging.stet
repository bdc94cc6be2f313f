// Dragging a truck between the routes and the yard.
//
// A truck should go to the panel that it's let go on, which is a route's card or the Yard's, and
// anywhere else it should stay where it was. But extra/sortable opens its gap in the list that's
// nearest to the pointer, and has no setting for that. That's right on a row of trucks, but
// elsewhere the nearest list may be on another card.
//
// So this finds the panel that's under the pointer, and marks its list `aimed`. dragging.css then
// stretches that list's box past every edge of the window, which makes it the nearest. A truck
// that's over no such panel is *astray*. It's aimed at its own list, and its drop is ignored.
//
// A new toolchain could upset any of these, which dragging.tests should show. The trick needs:
// - extra/sortable to measure each list's box, with its padding, at every move.
// - `listen` to hear each move before extra/sortable does.
// - extra/sortable to keep its class names `sortable-gap`, `sortable-row` and `lifted`.
//
// Of the page, it needs each `DragList` to have a `.panel` of its own, and the Yard's to be in the
// <aside>.
import browser
import extra/sortable
import ../board_store
import ../rules/model { RouteId, Truck, TruckId }

const edge_pixels = 48.0
const scroll_pixels_a_frame = 12.0

type Aim = left_to_sortable | on_a_panel(list: Size) | astray

pub helper dragging() {
  var pointer: (F64, F64)? = none
  var aim = Aim.left_to_sortable

  // A place is a route, or none for the yard. extra/sortable knows each by its position here.
  pub live places: List<RouteId?> =
    [none] + board_store.reports.map(report => some(report.route.id))

  live trucks = @places.map(place => board_store.board.trucks.filter(truck => truck.route == place))

  pub live lists = sortable.board(
    @trucks,
    truck => Int(truck.id),
    truck => "truck {truck.name}",
    flow: :across,
    on.move: drop(value),
  )

  pub live is_astray = @aim == :astray

  // This list has to be given the gap.
  pub live aimed_list: Size? = match @aim {
    :left_to_sortable => none
    :on_a_panel(list) => list
    :astray => @lists.planned?.from.list
  }

  fn drop(move: sortable.Move<Int>) {
    if @is_astray { return }
    place = @places[move.to.list]
    board_store.change(board => {
      board.assign(TruckId(move.id), place)
      board.list_before(TruckId(move.id), move.before.map(id => TruckId(id)))
    })
  }

  // This listens from the start, so that it hears each move before extra/sortable does.
  task listen {
    window.on_pointermove(move => follow(move.client_x, move.client_y), capture: true)
    await until false
  }

  fn follow(x: F64, y: F64) {
    if not @lists.is_pressed { return }
    @pointer = (x, y)
    @aim = aim_at(x, y, @places)
  }

  // The page may scroll under a pointer that's still.
  task look_again {
    run while @lists.is_pressed

    on_exit(() => {
      @pointer = none
      @aim = :left_to_sortable
    })

    loop {
      _ = await Window.next_frame()
      (x, y) = @pointer else continue
      if @is_astray { scroll_up_to_the_yard(x, y) }
      @aim = aim_at(x, y, @places)
    }
  }
}

// Draws the trucks of one place, each as a `card`.
pub view DragList(drag: dragging, place: RouteId?, label: Str, card: view(Truck), ...ul) {
  live list = drag.places.find(place)

  index = @list else return
  <div class="truck-row" id={row_id(place)}>
    <sortable.Column
      board={drag.lists}
      index={index}
      label={label}
      class.aimed={drag.aimed_list == index}
      class.astray={drag.is_astray}
      ...
    >
      view row(truck) { card(truck) }
    </sortable.Column>
  </div>
}

fn row_id(place: RouteId?) -> HtmlName {
  route = place else return "trucks-in-the-yard"
  "trucks-on-{Int(route)}"
}

fn aim_at(x: F64, y: F64, places: [RouteId?]) -> Aim {
  for element in document.elements_from_point(x, y) {
    if element.matches(".truck-row") { return :left_to_sortable }
    if not element.matches(".panel") { continue }
    row = element.query_selector(".truck-row") else continue
    id = row.id
    if places.find_where(place => row_id(place) == id) is some(list) { return :on_a_panel(list) }
  }

  :astray
}

// A long list of drivers can take the yard out of sight, and extra/sortable only scrolls the boxes
// that its gap is in.
fn scroll_up_to_the_yard(x: F64, y: F64) {
  side = document.query_selector("aside") else panic("the board has an aside")
  box = side.get_bounding_client_rect()
  if box.left <= x <= box.right and y < box.top + edge_pixels {
    side.scroll_top = side.scroll_top - scroll_pixels_a_frame
  }
}
