// Which route's card, or the yard's panel, a dragged truck is over.
//
// extra/sortable opens its gap in the list that's nearest to the pointer. That's right on a row of
// trucks, but anywhere else the nearest list may be on another card.
import browser
import extra/sortable
import ../rules/model { Truck }

const edge_pixels = 48.0
const scroll_pixels_a_frame = 12.0

type Aim = left_to_sortable | on_a_panel(list: Size) | astray

pub helper aiming(lists: sortable.board<Truck, Int>) {
  var pointer: (F64, F64)? = none
  var aim = Aim.left_to_sortable

  // The truck is over nothing that can take it.
  pub live is_astray = @aim == :astray

  // This list has to be given the gap. For a truck that's astray, it's the one that it came from.
  pub live list: Size? = match @aim {
    :left_to_sortable => none
    :on_a_panel(list) => list
    :astray => lists.planned?.from.list
  }

  // This listens from the start, so that it hears each move before extra/sortable does.
  task listen {
    window.on_pointermove(move => follow(move.client_x, move.client_y), capture: true)
    await until false
  }

  fn follow(x: F64, y: F64) {
    if not lists.is_pressed { return }
    @pointer = (x, y)
    @aim = aim_at(x, y)
  }

  // The page may scroll under a pointer that's still.
  task look_again {
    run while lists.is_pressed

    on_exit(() => {
      @pointer = none
      @aim = :left_to_sortable
    })

    loop {
      _ = await Window.next_frame()
      (x, y) = @pointer else continue
      if @is_astray { scroll_up_to_the_yard(x, y) }
      @aim = aim_at(x, y)
    }
  }
}

// A panel that takes trucks has `data-list`, which is the index of its list.
fn aim_at(x: F64, y: F64) -> Aim {
  for element in document.elements_from_point(x, y) {
    if element.matches(".truck-row") { return :left_to_sortable }
    if element.get_attribute("data-list")?.to_int() is some(list) { return :on_a_panel(Size(list)) }
  }

  :astray
}

// A long list of drivers can take the yard out of sight, and extra/sortable only scrolls the boxes
// that its gap is in.
fn scroll_up_to_the_yard(x: F64, y: F64) {
  side = document.query_selector("aside") else panic("the board has an aside")
  box = side.get_bounding_client_rect()
  if box.left <= x <= box.right and y < box.top + edge_pixels {
    side.scroll_top = side.scroll_top - scroll_pixels_a_frame
  }
}
