// The whole fleet's day, with what was found on each vehicle.
import ./desk { Desk }
import ./minutes { service_day }
import ./records { Item }
import ./runs { Run }

pub data Shift { key vehicle: Text, runs: List<Run>, finds: List<Item> }

// Returns the service days that have runs, the latest first.
pub fn days(desk: Desk) -> List<Int> {
  Set.of(desk.runs.map(run => service_day(run.starts()))).keys().sorted().reversed()
}

pub fn shifts(desk: Desk, day: Int) -> List<Shift> {
  that_day = desk.runs.filter(run => service_day(run.starts()) == day)
  found = desk.items.values().filter(item => service_day(item.found) == day)
  vehicles = Set.of(that_day.map(run => run.vehicle)).keys()

  // Going by length first puts 99 before 100.
  vehicles.sorted_by(vehicle => (vehicle.size, vehicle)).map(vehicle => Shift {
    vehicle,
    runs: runs.day_of(that_day, vehicle, day),
    finds: found.filter(item => item.vehicle == vehicle),
  })
}
