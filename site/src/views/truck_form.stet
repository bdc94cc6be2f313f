// The form that adds, changes or removes a truck.
import widgets/toasts
import ../plan
import ../rules/model { Mph, Name, Tons, Truck, TruckId }
import ./form_parts { Fields, FormButtons, FormDialog, NumberField, unused_name }
import ./words { amount }

// With no truck, it adds one.
pub view TruckForm(truck: Truck?, on.close) {
  <FormDialog title={if truck is none { "New truck" } else { "Edit truck" }} on.close={on.close()}>
    // allow(unchecked-edit): A field that's left alone follows another tab's change to it.
    <form
      on.submit={
        save(truck?.id, form)
        on.close()
      }
    >
      <label>"Number or name" <input name="name" autocomplete="off" value={truck?.name}/></label>
      <Fields>
        <NumberField label="Plowing speed" unit="mph" name="mph" value="{truck?.mph else 30}"/>
        <NumberField
          label="Salt hopper"
          unit="tons"
          name="hopper_tons"
          value={amount(truck?.hopper_tons else 8.0)}
        />
      </Fields>
      <FormButtons
        can_remove={truck is not none}
        on.remove={
          if truck is some(existing) { remove(existing) }
          on.close()
        }
        on.cancel={on.close()}
      />
    </form>
  </FormDialog>
}

fn save(existing: TruckId?, name: Name, mph: Mph, hopper_tons: Tons) {
  others = plan.board.trucks.filter(other => existing != other.id).map(other => other.name)
  entered = Truck { name: unused_name(name, others), mph, hopper_tons }
  if existing is some(id) {
    plan.change(board => board.update_truck(Truck { ..entered, id }))
  } else {
    plan.change(board => { board.add_truck(entered) })
    toasts.show("{entered.name} is in the yard. Give it a driver from its ⋯ menu.")
  }
}

fn remove(truck: Truck) {
  plan.change(board => board.remove_truck(truck.id))
  toasts.show("Removed {truck.name}.")
}
