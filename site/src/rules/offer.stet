// An offer of a truck that has a driver, which the page's Send accepts, and how offers are ranked.
import ./board { Board }
import ./circuit { Circuit }
import ./model { Route, Truck }
import ./service { Service, ready_on }

pub data Offer {
  truck: Truck,
  donor: Donor?,         // This is none for a truck in the yard.
  outcome: Service,      // This is what the needy route would get.
  needs_partners: Bool,  // The truck would stand by until others joined it.

  // It would uncover its donor for a road that's already being plowed. This is part of the offer,
  // so one that was highlighted goes stale when that becomes true.
  abandons_donor: Bool = false,
}

// A route that would give up a truck, and what that would do to it.
pub data Donor { route: Route, before: Service, after: Service }

pub fn Donor.is_hurt(self) -> Bool {
  @after.status(@route) != :on_target and @before.is_better_than(@after)
}

pub fn Offer.uncovers_donor(self) -> Bool {
  @donor is some(donor) and donor.before is :covered(_) and donor.after is :uncovered(_)
}

// Offers are compared by these fields in turn, and the least is the best.
pub type Cost {
  uncovers_donor: Bool = false,
  leaves_needy_short: Bool,
  needs_partners: Bool = false,
  hurts_donor: Bool = false,
  donor_importance: Int = 0,
  donor_percent_of_target: Int = 0,
  needy_minutes: Int,
}

pub Cost is Ordered

pub fn Offer.cost(self, needy: Route, board: Board) -> Cost {
  from_yard = Cost {
    ..cost_from_yard(@truck, @outcome, needy, board),
    needs_partners: @needs_partners,
  }

  donor = @donor else return from_yard
  Cost {
    ..from_yard,
    uncovers_donor: @uncovers_donor(),
    hurts_donor: donor.is_hurt(),
    donor_importance: donor.route.importance(),
    donor_percent_of_target: (donor.after.gap_minutes() else 0) * 100 / donor.route.target_minutes,
  }
}

// Returns the cost of a truck that helps at once, and that no other route would miss.
pub fn cost_from_yard(truck: Truck, outcome: Service, needy: Route, board: Board) -> Cost {
  Cost {
    leaves_needy_short: outcome.status(needy) != :on_target,
    needy_minutes: minutes_with(truck, outcome, needy, board),
  }
}

// Returns the gap that the route gets with one more truck. If its team is still short, that's the
// time of a circuit by the plows that it has.
pub fn minutes_with(truck: Truck, outcome: Service, needy: Route, board: Board) -> Int {
  if outcome is :covered(cover) { return cover.gap_minutes }
  Circuit(needy, ready_on(needy, board.trucks) + [truck], board.storm.load_minutes).minutes()
}
