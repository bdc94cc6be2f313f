// The things that a supervisor plans with. Each limit is on a type, so a form, a saved board and an
// opened file are all held to it.

pub type RouteId = distinct Int
pub type TruckId = distinct Int
pub type DriverId = distinct Int

pub type Name = Text
  where not it.is_blank() and it.char_count() <= 40, "Enter a name of up to 40 characters."

pub type Tenths = Decimal(1)
pub type RouteMiles = Tenths where 0.1 <= it <= 200.0, "Enter 0.1 to 200 miles."
pub type ShedMiles = Tenths where 0.0 <= it <= 100.0, "Enter 0 to 100 miles."
pub type Lanes = Int where 1 <= it <= 6, "Enter 1 to 6 lanes."
pub type TargetMinutes = Int where 1 <= it <= 1440, "Enter 1 to 1,440 minutes."
pub type SaltRate = Int where 0 <= it <= 1500, "Enter 0 to 1,500 pounds."
pub type Mph = Int where 1 <= it <= 60, "Enter 1 to 60 mph."
pub type Tons = Tenths where 0.5 <= it <= 30.0, "Enter 0.5 to 30 tons."
pub type InchesAnHour = Tenths where 0.1 <= it <= 5.0
pub type StormHours = Int where 1 <= it <= 48
pub type LoadMinutes = Int where 0 <= it <= 45

pub table Priority | rank: Int | label: Str {
  critical         | 1         | "Critical"
  major            | 2         | "Major"
  local            | 3         | "Local"
}

pub data Route {
  key id: RouteId = RouteId(0),  // A board gives it a real one.
  name: Name,
  priority: Priority,
  miles: RouteMiles,  // This is one way. A circuit goes out and comes back.
  lanes: Lanes,       // This many run in each direction, so it's how many plows go side by side.
  target_minutes: TargetMinutes,
  salt_rate: SaltRate,  // This is in pounds for each mile of one lane.
  shed_miles: ShedMiles,
}

pub fn Route.outranks(self, other: Route) -> Bool { @priority.rank < other.priority.rank }

// This is 1 for the lowest priority, and goes up from there.
pub fn Route.importance(self) -> Int { Priority.all.size + 1 - @priority.rank }

// A truck names its own route, so it can't be on two. One that has none is in the yard.
pub data Truck {
  key id: TruckId = TruckId(0),
  name: Name,
  mph: Mph,
  hopper_tons: Tons,
  route: RouteId? = none,
  driver: DriverId? = none,
  is_broken: Bool = false,
}

pub const pounds_per_ton = 2000

pub fn Truck.hopper_pounds(self) -> Int { @hopper_tons.units * (pounds_per_ton / 10) }

pub fn Truck.is_ready(self) -> Bool { not @is_broken and @driver is not none }

pub data Driver { key id: DriverId, name: Name }

pub data Storm { inches_an_hour: InchesAnHour, hours: StormHours, load_minutes: LoadMinutes }
