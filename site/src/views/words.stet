// How the page words its figures.
import ../rules/forecast { deepest_snow }
import ../rules/model { Route, Storm, Tenths }
import ../rules/service { Service }

// Leaves off a ".0".
pub fn amount(value: Tenths) -> Text {
  if value.units % 10 == 0 { "{value.units / 10}" } else { "{value}" }
}

pub fn verdict(service: Service, route: Route) -> Text {
  match service {
    :uncovered(missing) => "Uncovered: {missing.with_noun("plow", "plows")} short"
    :covered(cover) if service.status(route) == :late =>
      "{cover.gap_minutes - route.target_minutes} min late"
    :covered(_) => "On target"
  }
}

pub fn passes(service: Service) -> Text {
  gap = service.gap_minutes() else return "never cleared"
  "every {gap} min"
}

pub fn depth(service: Service, storm: Storm) -> Text { "{deepest_snow(service, storm)} in deep" }
