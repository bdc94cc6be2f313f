// How long some plows take to go once round a route, with their trips to the salt shed. Times are
// rounded up to whole minutes, so they add up by hand and are never too hopeful.
import ./model { LoadMinutes, Mph, Route, Truck }

pub data Circuit {
  mph: Mph,
  plow_minutes: Int,
  salt_pounds: Int,    // Each plow spreads this much in a circuit.
  hopper_pounds: Int,  // This is the smallest hopper, since the plows refill together.
  trips: Int,
  trip_minutes: Int,
}

pub fn Circuit.minutes(self) -> Int { @plow_minutes + @trips * @trip_minutes }

pub fn Circuit.new(route: Route, plows: [Truck], load_minutes: LoadMinutes) -> Circuit {
  require not plows.is_empty()

  // The plows move at the slowest one's speed.
  claim every plow in plows { result.mph <= plow.mph }
  claim any plow in plows { result.mph == plow.mph }

  // No plow has to spread more salt than it has fetched, and with one trip fewer, one would. Miles
  // and tons are both counted in tenths here.
  spec salt = 2 * route.miles.units * route.salt_rate
  claim every plow in plows { result.trips * plow.hopper_tons.units * 2000 >= salt }
  claim any plow in plows { (result.trips - 1) * plow.hopper_tons.units * 2000 < salt }

  // The circuit has time for every mile at that speed, and for every trip and load.
  claim is_time_to_drive(result.plow_minutes, 2 * route.miles.units, result.mph)
  claim is_time_to_drive(result.trip_minutes - load_minutes, 2 * route.shed_miles.units, result.mph)

  // The rest of the plows make no difference to the time.
  claim every plow in plows { result.hopper_pounds <= plow.hopper_tons.units * 200 }
  claim any plow in plows { result.hopper_pounds == plow.hopper_tons.units * 200 }
  claim result.minutes() == minutes_at(result.mph, result.hopper_pounds, route, load_minutes)

  slowest = plows.min_by(plow => plow.mph) else panic("there are no plows")
  smallest = plows.min_by(plow => plow.hopper_pounds()) else panic("there are no plows")
  salt_pounds = (2 * route.miles.units * route.salt_rate).ceil_div(10)
  Circuit {
    mph: slowest.mph,
    plow_minutes: round_trip_minutes(route.miles.units, slowest.mph),
    salt_pounds,
    hopper_pounds: smallest.hopper_pounds(),
    trips: salt_pounds.ceil_div(smallest.hopper_pounds()),
    trip_minutes: round_trip_minutes(route.shed_miles.units, slowest.mph) + load_minutes,
  }
}

fn round_trip_minutes(tenths_of_a_mile: Int, mph: Mph) -> Int {
  (2 * tenths_of_a_mile * 60).ceil_div(10 * mph)
}

// The time is enough, and a minute less wouldn't be.
spec fn is_time_to_drive(minutes: Int, tenths_of_a_mile: Int, mph: Int) -> Bool {
  minutes * mph * 10 >= tenths_of_a_mile * 60 > (minutes - 1) * mph * 10
}

// This is a circuit's time at one speed, with one size of hopper.
pub spec fn minutes_at(mph: Int, pounds: Int, route: Route, load_minutes: Int) -> Int {
  opaque
  if mph <= 0 or pounds <= 0 { return 0 }
  trips = (2 * route.miles.units * route.salt_rate).ceil_div(10).ceil_div(pounds)
  trip_minutes = (120 * route.shed_miles.units).ceil_div(10 * mph) + load_minutes
  (120 * route.miles.units).ceil_div(10 * mph) + trips * trip_minutes
}
