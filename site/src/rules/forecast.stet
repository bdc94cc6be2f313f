// What the storm leaves on a route, and how much salt it takes. The snow falls at a steady rate.
import ./model { Storm, Tenths }
import ./service { Service }

// The depth is in inches, and is rounded up.
pub fn snow_after(minutes: Int, storm: Storm) -> Tenths {
  spec fallen = storm.inches_an_hour.units * min(minutes, storm.hours * 60)
  claim result.units * 60 >= fallen > (result.units - 1) * 60

  // No road gets more snow than the whole storm brings.
  claim result.units <= storm.inches_an_hour.units * storm.hours

  snowing_minutes = min(minutes, storm.hours * 60)
  Tenths.units((storm.inches_an_hour.units * snowing_minutes).ceil_div(60))
}

pub fn total_snow(storm: Storm) -> Tenths { snow_after(storm.hours * 60, storm) }

pub fn deepest_snow(service: Service, storm: Storm) -> Tenths {
  claim match service {
    :uncovered(_) => result.units == storm.inches_an_hour.units * storm.hours
    :covered(cover) => result == snow_after(cover.gap_minutes, storm)
  }

  match service {
    :uncovered(_) => total_snow(storm)
    :covered(cover) => snow_after(cover.gap_minutes, storm)
  }
}

// This is an estimate, which spreads each circuit's salt evenly over its time.
pub fn salt_pounds(service: Service, storm: Storm) -> Int {
  :covered(cover) = service else return 0
  each_circuit = cover.plows.size * cover.circuit.salt_pounds
  (each_circuit * storm.hours * 60).ceil_div(cover.circuit.minutes())
}

// The snow builds from nothing to `depth` between these two minutes of the storm.
pub data Buildup { from: Int, to: Int, depth: Tenths }

// Follows a spot that's plowed just as the snow begins.
pub fn buildups(service: Service, storm: Storm) -> List<Buildup> {
  end = storm.hours * 60
  gap = service.gap_minutes() else end
  List.filled_by(end.ceil_div(gap), pass => {
    (from, to) = (pass * gap, min((pass + 1) * gap, end))
    Buildup { from, to, depth: snow_after(to - from, storm) }
  })
}
