// How the page words its figures.
import ../rules/model { Route, Tenths }
import ../rules/service { Service }

// Leaves off a ".0".
pub fn amount(value: Tenths) -> Text {
  if value.units % 10 == 0 { "{value.units / 10}" } else { "{value}" }
}

pub fn verdict(service: Service, route: Route) -> Text {
  match service {
    :uncovered(missing) => "Uncovered: {missing.with_noun("plow", "plows")} short"
    :covered(cover) if service.status(route) == :late =>
      "{cover.gap_minutes - route.target_minutes} min late"
    :covered(_) => "On target"
  }
}
