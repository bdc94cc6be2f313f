// The form that adds, changes or removes a route.
import widgets/toasts
import ../board_store
import ../rules/model {
  Lanes, Name, Priority, Route, RouteMiles, SaltRate, ShedMiles, TargetMinutes,
}
import ../rules/promises { keeps_other_routes }
import ./form_parts { Fields, FormButtons, FormDialog, NumberField, unused_name }
import ./words { amount }

// `opened` is the route as it was when the form opened. With none, the form adds one.
pub view RouteForm(opened: Route?, on.close) {
  live route = board_store.board.route(opened?.id)

  <FormDialog
    title={if opened is none { "New route" } else { "Edit route" }}
    opened_with={opened?.name}
    name_now={@route?.name}
    on.close={on.close()}
  >
    // allow(unchecked-edit): A field that's left alone follows another tab's change to it.
    <form
      on.submit={
        save(opened, form)
        on.close()
      }
    >
      <label>"Name" <input name="name" autocomplete="off" value={@route?.name}/></label>
      <Fields>
        <label>
          "Priority"
          <select name="priority" value={@route?.priority.name else "major"}>
            for priority in Priority.all {
              <option value={priority.name}>"P{priority.rank} {priority.label}"</option>
            }
          </select>
        </label>
        <NumberField
          label="Target between passes"
          unit="minutes"
          name="target_minutes"
          value="{@route?.target_minutes else 90}"
        />
        <NumberField
          label="Length one way"
          unit="miles"
          name="miles"
          value={amount(@route?.miles else 10.0)}
        />
        <NumberField
          label="Width each way"
          unit="lanes"
          name="lanes"
          value="{@route?.lanes else 1}"
        />
        <NumberField
          label="Salt per lane-mile"
          unit="pounds"
          name="salt_rate"
          value="{@route?.salt_rate else 250}"
        />
        <NumberField
          label="Distance to the shed"
          unit="miles"
          name="shed_miles"
          value={amount(@route?.shed_miles else 3.0)}
        />
      </Fields>
      <FormButtons
        can_remove={opened is not none}
        on.remove={
          if opened is some(existing) { remove(existing) }
          on.close()
        }
        on.cancel={on.close()}
      />
    </form>
  </FormDialog>
}

fn save(
  opened: Route?,
  name: Name,
  priority: Priority,
  target_minutes: TargetMinutes,
  miles: RouteMiles,
  lanes: Lanes,
  salt_rate: SaltRate,
  shed_miles: ShedMiles,
) {
  others = board_store.board.routes.filter(other => opened?.id != other.id).map(other => other.name)
  entered = Route {
    name: unused_name(name, others),
    priority,
    target_minutes,
    miles,
    lanes,
    salt_rate,
    shed_miles,
  }

  if opened is some(route) {
    update(route, entered)
  } else {
    board_store.change(board => { board.add_route(entered) })
    toasts.show("Added {entered.name}. It needs trucks.")
  }
}

fn update(route: Route, entered: Route) {
  board_store.change(board => {
    claim keeps_other_routes(route, old board, board)

    if board.still_has_route(route) { board.update_route(Route { ..entered, id: route.id }) }
  })
}

fn remove(route: Route) {
  board_store.change(board => {
    claim keeps_other_routes(route, old board, board)

    if board.still_has_route(route) { board.remove_route(route.id) }
  })

  toasts.show("Removed {route.name}. Any trucks that it had are in the yard.")
}
