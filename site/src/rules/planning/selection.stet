// A plan with some of its changes left out, and the board that the rest of them would give.
import ../board { Board }
import ../model { Route, Truck, TruckId }
import ../promises { is_on_target }
import ./proposal { Objection, Proposal, objection_to }
import ./terms { beats, gives, keeps_first_limit, keeps_second_limit, service_of }

// The ticks aren't kept apart from `after`, so the two can't disagree.
pub type Selection { pub readonly proposal: Proposal, pub readonly after: Board }
  claim @after.differs_only_in_trucks(@proposal.before)
  claim @after.trucks.size == @proposal.before.trucks.size
  // Each truck is just as the plan has it, or else keeps the route and the driver that it had.
  claim every at, truck in @after.trucks {
    truck == @proposal.after.trucks[at] or truck == @proposal.before.trucks[at]
  }
  // A driver's change of trucks is made at both ends or at neither.
  claim every i, a in @after.trucks {
    every j, b in @after.trucks {
      if go_together(i, j, @proposal) {
        (a == @proposal.after.trucks[i]) == (b == @proposal.after.trucks[j])
      }
    }
  }

// Every change starts ticked.
pub fn Selection.new(proposal: Proposal) -> Selection {
  claim result.proposal == proposal and result.after.trucks == proposal.after.trucks

  var after = copy proposal.before
  after.set_trucks(proposal.after.trucks)
  Selection { proposal, after }
}

pub fn Selection.is_ticked(self, id: TruckId) -> Bool {
  claim every at, planned in @proposal.after.trucks {
    if planned.id == id { result == (@after.trucks[at] == planned) }
  }

  @after.truck(id) == @proposal.after.truck(id)
}

// Puts a truck's change in or leaves it out, along with the other end of its driver's move.
pub fn Selection.set_ticked(edit self, id: TruckId, is_ticked: Bool) {
  claim @proposal == old @proposal
  claim every chosen, truck in @proposal.before.trucks {
    if truck.id == id {
      every at, now in @after.trucks {
        now
          == if at != chosen and not go_together(at, chosen, @proposal) {
            old @after.trucks[at]
          } else if is_ticked {
            @proposal.after.trucks[at]
          } else {
            @proposal.before.trucks[at]
          }
      }
    }
  }

  source = if is_ticked { @proposal.after.trucks } else { @proposal.before.trucks }
  chosen = source.find_where(truck => truck.id == id) else panic("the plan has no such truck")
  @after.set_trucks(List.filled_by(source.size, at => {
    if at == chosen or go_together(at, chosen, @proposal) { source[at] } else { @after.trucks[at] }
  }))
}

// Returns whether the plan takes a driver out of one of these trucks and puts them in the other.
fn go_together(i: Int, j: Int, proposal: Proposal) -> Bool {
  (was, now) = (proposal.before.trucks, proposal.after.trucks)
  i != j and (share_a_driver(was[i], now[j]) or share_a_driver(was[j], now[i]))
}

fn share_a_driver(a: Truck, b: Truck) -> Bool { a.driver is not none and a.driver == b.driver }

// The ticked changes are held to the same limits as a whole plan, and have to beat the board too.
pub fn Selection.objection(self) -> Objection? { objection_to(@proposal.before, @after) }

pub spec fn Selection.is_allowed(self) -> Bool {
  keeps_first_limit(@proposal.before, @after)
    and keeps_second_limit(@proposal.before, @after)
    and beats(@after, @proposal.before)
}

// Another tab may have changed the board since the plan was made, and then this does nothing.
pub fn Selection.apply(self, edit board: Board) {
  claim is_just_applied(self, old board, board)

  if board == @proposal.before and @objection() is none { board = copy @after }
}

pub spec fn is_just_applied(selection: Selection, before: Board, after: Board) -> Bool {
  if before == selection.proposal.before and selection.is_allowed() {
    after == selection.after
  } else {
    identical(after, before)
  }
}

// A truck whose change is left out keeps its route and its driver.
pub proof fn left_out_trucks_stay(selection: Selection, truck: Truck) {
  require selection.proposal.before.trucks.has(truck)
  claim if not selection.is_ticked(truck.id) { selection.after.trucks.has(truck) }
}

// Whatever is ticked, a driver who had a truck ends with one, and a broken truck stays put.
pub proof fn nobody_is_left_on_foot(selection: Selection) {
  claim every at, was in selection.proposal.before.trucks {
    (was.driver is none or selection.after.trucks.any(truck => truck.driver == was.driver))
      and (not was.is_broken or selection.after.trucks[at].route == was.route)
  }
}

// Whatever is ticked, Apply takes nothing for a lesser route from one that then misses its target,
// and never uncovers a critical road.
pub proof fn ticks_do_no_harm(selection: Selection, route: Route, lesser: Route) {
  spec before = selection.proposal.before

  require selection.is_allowed() and before.routes.has(route) and before.routes.has(lesser)

  claim if lesser.priority.rank > route.priority.rank
      and gives(route, lesser, before, selection.after) {
    is_on_target(service_of(route, selection.after), route)
  }

  claim if route.priority == :critical and service_of(route, before) is :covered(_) {
    service_of(route, selection.after) is :covered(_)
  }
}

// A whole plan can always be applied, and one with nothing ticked never can.
pub proof fn all_or_nothing(selection: Selection) {
  claim if selection.after.trucks == selection.proposal.after.trucks { selection.is_allowed() }
  claim if selection.after.trucks == selection.proposal.before.trucks { not selection.is_allowed() }
}
