// The form that adds, changes or removes a truck.
import widgets/toasts
import ../board_store
import ../rules/model { Mph, Name, Tons, Truck }
import ../rules/promises { keeps_other_trucks }
import ./form_parts { Fields, FormButtons, FormDialog, NumberField, unused_name }
import ./words { amount }

// `opened` is the truck as it was when the form opened. With none, the form adds one.
pub view TruckForm(opened: Truck?, on.close) {
  live truck = board_store.board.truck(opened?.id)

  <FormDialog
    title={if opened is none { "New truck" } else { "Edit truck" }}
    opened_with={opened?.name}
    name_now={@truck?.name}
    on.close={on.close()}
  >
    // allow(unchecked-edit): A field that's left alone follows another tab's change to it.
    <form
      on.submit={
        save(opened, form)
        on.close()
      }
    >
      <label>"Number or name" <input name="name" autocomplete="off" value={@truck?.name}/></label>
      <Fields>
        <NumberField label="Plowing speed" unit="mph" name="mph" value="{@truck?.mph else 30}"/>
        <NumberField
          label="Salt hopper"
          unit="tons"
          name="hopper_tons"
          value={amount(@truck?.hopper_tons else 8.0)}
        />
      </Fields>
      <FormButtons
        can_remove={opened is not none}
        on.remove={
          if opened is some(existing) { remove(existing) }
          on.close()
        }
        on.cancel={on.close()}
      />
    </form>
  </FormDialog>
}

fn save(opened: Truck?, name: Name, mph: Mph, hopper_tons: Tons) {
  others = board_store.board.trucks.filter(other => opened?.id != other.id).map(other => other.name)
  entered = Truck { name: unused_name(name, others), mph, hopper_tons }
  if opened is some(truck) {
    update(truck, entered)
  } else {
    board_store.change(board => { board.add_truck(entered) })
    toasts.show("{entered.name} is in the yard. Give it a driver from its ⋯ menu.")
  }
}

fn update(truck: Truck, entered: Truck) {
  board_store.change(board => {
    claim keeps_other_trucks(truck, old board, board)

    if board.still_has_truck(truck) { board.update_truck(Truck { ..entered, id: truck.id }) }
  })
}

fn remove(truck: Truck) {
  board_store.change(board => {
    claim keeps_other_trucks(truck, old board, board)

    if board.still_has_truck(truck) { board.remove_truck(truck.id) }
  })

  toasts.show("Removed {truck.name}.")
}
