// Plans a passage in four equal parts. Give it two latitudes and longitudes in degrees, or nothing
// to sail from Bishop Rock to Ambrose Light.
import globe { Point, earth }

// These only show the package's integers with a decimal point, so no digit changes.
type Degrees = Decimal(9)
type Meters = Decimal(3)

fn print_passage(from: Point, to: Point) {
  leg = earth.leg(from, to)
  Console.print("length         {Meters.units(leg.length_mm).text().with_commas()} m")
  Console.print("start heading  {Degrees.units(leg.start_heading)}")
  Console.print("final heading  {Degrees.units(leg.final_heading)}")
  for i, point in earth.waypoints(from, to, 4) {
    Console.print(
      "waypoint {i}     {Degrees.units(point.latitude)}, {Degrees.units(point.longitude)}"
    )
  }
}

fn main() -> u8 {
  args = Env.args()
  if args.is_empty() {
    print_passage(Point(49_873_000_000, -6_445_000_000), Point(40_450_000_000, -73_800_000_000))
    return 0
  }

  angles = args.map(arg => Degrees.read(arg.utf8_lossy())?.units)
  [some(from_latitude), some(from_longitude), some(to_latitude), some(to_longitude)] = angles else {
    Log.line("give a latitude and a longitude for each end, in degrees with up to 9 decimals")
    return 2
  }

  print_passage(Point(from_latitude, from_longitude), Point(to_latitude, to_longitude))
  0
}
