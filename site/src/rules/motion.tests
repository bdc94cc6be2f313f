import ./samples { route, storm, truck }
import ./service { Service }

// Each team plows for 30 minutes and refills for 22, twice.
fn cover_of(teams: Int) -> Cover {
  :covered(cover) = Service(route(1), List.filled_by(teams, id => truck(id, tons: 3.0)), storm)
    else panic("the route is uncovered")
  cover
}

fn places(teams: Int, minute: F64) -> List<(Text, Bool)> {
  teams_at(cover_of(teams), minute).map(team => (team.place.to_fixed(2), team.is_refilling))
}

test "a team stops where it runs out of salt, and goes on from there" {
  expect places(1, 15.0) == [("0.25", false)]
  expect places(1, 40.0) == [("0.50", true)]
  expect places(1, 67.0) == [("0.75", false)]
  expect places(1, 119.0) == [("0.25", false)]
  expect places(2, 15.0) == [("0.25", false), ("0.75", false)]
}

test "the road is clear just behind a team, and has waited a whole gap just ahead" {
  waits = waits_at(cover_of(1), 15.0).map(it => "{it.place.to_fixed(2)}: {it.minutes.to_fixed(0)}")
  expect waits == ["0.00: 15", "0.25: 0", "0.25: 104", "0.50: 89", "0.50: 67", "1.00: 37"]
}
