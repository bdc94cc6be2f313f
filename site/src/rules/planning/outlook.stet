// A route before and after a plan, worked out just as its card is.
import ../board { Board }
import ../model { Route }
import ../service { Service }
import ./terms { service_of }

pub data Outlook { route: Route, before: Service, after: Service }

pub spec fn are_outlooks(roads: [Outlook], before: Board, after: Board) -> Bool {
  roads.size == before.routes.size and every at, route in before.routes {
    roads[at].route == route
      and roads[at].before == service_of(route, before)
      and roads[at].after == service_of(route, after)
  }
}

pub fn outlooks(before: Board, after: Board) -> List<Outlook> {
  claim are_outlooks(result, before, after)

  before.routes.map(route => Outlook {
    route,
    before: Service(route, before.trucks, before.storm),
    after: Service(route, after.trucks, after.storm),
  })
}

pub fn Outlook.ends_on_target(self) -> Bool { @after.status(@route) == :on_target }

pub fn Outlook.gets_uncovered(self) -> Bool { @before is :covered(_) and @after is :uncovered(_) }

pub fn Outlook.gets_covered(self) -> Bool { @before is :uncovered(_) and @after is :covered(_) }

pub fn Outlook.gains(self) -> Bool {
  @gets_covered() or (@before.status(@route) == :late and @after.is_better_than(@before))
}

pub fn Outlook.gets_worse(self) -> Bool { @before.is_better_than(@after) }
