// What the preview of a plan lists.
import ../model { Truck }
import ./outlook { Outlook, outlooks }
import ./proposal { Proposal }
import ./selection { Selection }
import ./terms { service_of }

pub data Change { was: Truck, now: Truck }

// Lists the sound trucks that change, a destination at a time, and then those that are left empty.
pub fn changes(proposal: Proposal) -> List<Change> {
  spec before = proposal.before.trucks
  spec after = proposal.after.trucks
  claim every at, was in before {
    if not was.is_broken and after[at] != was { result.has(Change { was, now: after[at] }) }
  }

  claim every change in result {
    before.has(change.was)
      and after.has(change.now)
      and change.now.id == change.was.id
      and change.now != change.was
  }

  var found = List<Change>()
  for at, was in proposal.before.trucks {
    now = proposal.after.trucks[at]
    if not was.is_broken and now != was { found.push(Change { was, now }) }
  }

  found.sorted_by(change => {
    route = proposal.after.route(change.now.route)
    (change.now.driver is none, route.map(it => (it.priority.rank, Int(it.id))) else (0, 0))
  })
}

// The routes that matter most come first.
pub fn routes(selection: Selection) -> List<Outlook> {
  claim result.size == selection.after.routes.size
  claim every route in selection.after.routes {
    result.has(Outlook {
      route,
      before: service_of(route, selection.proposal.before),
      after: service_of(route, selection.after),
    })
  }

  outlooks(selection.proposal.before, selection.after)
    .sorted_by(outlook => outlook.route.priority.rank)
}
