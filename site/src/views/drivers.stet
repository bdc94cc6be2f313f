// The drivers on this shift, with those who have no truck first.
import icons { Icon }
import ../board_store
import ../rules/model { DriverId, Name }
import ./form_parts { unused_name }

pub view Drivers() {
  live drivers =
    board_store.board.drivers.sorted_by(driver => board_store.board.truck_of(driver.id) is not none)

  <section class="panel stack" id="drivers" tabindex="-1">
    <header><h2>"Drivers"</h2></header>
    <form
      on.submit={
        add(form)
        form.reset()
      }
    >
      <span class="input">
        <input
          name="name"
          aria-label="New driver's name"
          placeholder="Add a driver"
          autocomplete="off"
        />
        <button class="ghost icon small" aria-label="Add driver"><Icon name={icons.plus}/></button>
      </span>
    </form>
    if @drivers.is_empty() {
      <small class="muted">"A truck can't plow without a driver."</small>
    }
    <ul>
      for driver in @drivers {
        <li>
          <span class="name">{driver.name}</span>
          if board_store.board.truck_of(driver.id) is some(truck) {
            <span class="seat muted">
              {truck.name} if truck.is_broken { ", broken" }
            </span>
          } else {
            <span class="seat badge success">"Free"</span>
          }
          <button
            class="ghost icon small"
            aria-label="Remove {driver.name}"
            on.click={remove(driver.id)}
          >
            <Icon name={icons.x}/>
          </button>
        </li>
      }
    </ul>
  </section>
}

fn add(name: Name) {
  trimmed = unused_name(name, board_store.board.drivers.map(driver => driver.name))
  board_store.change(board => { board.add_driver(trimmed) })
}

fn remove(id: DriverId) { board_store.change(board => board.remove_driver(id)) }
