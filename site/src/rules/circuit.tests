import ./samples { route, truck }

test "a circuit is the plowing out and back, and the trips to the shed" {
  circuit = Circuit(route(1), [truck(1)], 10)
  expect (circuit.plow_minutes, circuit.salt_pounds) == (60, 9000)
  expect (circuit.trips, circuit.trip_minutes, circuit.minutes()) == (1, 22, 82)
}

test "the slowest plow sets the speed, and the smallest hopper sets the trips" {
  circuit = Circuit(route(1), [truck(1, tons: 2.0), truck(2, mph: 20), truck(3)], 10)
  expect (circuit.mph, circuit.plow_minutes) == (20, 90)
  expect (circuit.trips, circuit.trip_minutes, circuit.minutes()) == (3, 28, 174)
}

test "a little more than a hopperful costs a whole second trip" {
  expect Circuit(route(1), [truck(1, tons: 4.5)], 10).trips == 1
  expect Circuit(Route { ..route(1), salt_rate: 301 }, [truck(1, tons: 4.5)], 10).trips == 2
}

test "a route that isn't salted needs no trips" {
  expect Circuit(Route { ..route(1), salt_rate: 0 }, [truck(1)], 10).minutes() == 60
}

test "part of a minute counts as a minute" {
  circuit = Circuit(route(1), [truck(1, mph: 29)], 10)
  expect (circuit.plow_minutes, circuit.trip_minutes) == (63, 23)
}
