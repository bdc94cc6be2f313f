// The figures that the page shows for each route, and for the whole district.
import ./board { Board }
import ./forecast
import ./model { Route, Tenths, Truck, pounds_per_ton }
import ./service { Service, Status }

pub data RouteReport { route: Route, service: Service, status: Status, deepest_snow: Tenths }

// The routes that matter most come first.
pub fn route_reports(board: Board) -> List<RouteReport> {
  claim is_permutation(result.map(report => report.route), board.routes)
  claim every at in 1..result.size {
    result[at - 1].route.priority.rank <= result[at].route.priority.rank
  }

  claim every report in result {
    report.service == Service(report.route, board.trucks, board.storm)
      and report.status == report.service.status(report.route)
      and report.deepest_snow == forecast.deepest_snow(report.service, board.storm)
  }

  board.routes.sorted_by(route => route.priority.rank).map(route => {
    service = Service(route, board.trucks, board.storm)
    RouteReport {
      route,
      status: service.status(route),
      deepest_snow: forecast.deepest_snow(service, board.storm),
      service,
    }
  })
}

// Keeps the routes that are uncovered or late, in the same order.
pub fn off_target(reports: [RouteReport]) -> List<RouteReport> {
  claim result == reports.filter(report => report.status is :uncovered | :late)

  reports.filter(report => report.status != :on_target)
}

pub data Totals { on_target: Int, snowiest: RouteReport?, plowing: Int, salt_tons: Int }

pub fn totals(board: Board) -> Totals {
  reports = route_reports(board)
  salt_pounds = reports.sum(report => forecast.salt_pounds(report.service, board.storm))
  Totals {
    on_target: reports.count(report => report.status == :on_target),
    snowiest: reports.max_by(report => report.deepest_snow),
    plowing: reports.sum(report => if report.service is :covered(cover) {
      cover.plows.size
    } else {
      0
    }),
    salt_tons: salt_pounds.ceil_div(pounds_per_ton),
  }
}
