// Plans a passage in four equal parts. Give it two latitudes and longitudes in degrees, or nothing
// to sail from Bishop Rock to Ambrose Light. A limit, such as `north 50` or `south -40`, may follow
// the four numbers.
import globe { Limit, Point, Side, earth }

// These only show the package's integers with a decimal point, so no digit changes.
type Degrees = Decimal(9)
type Meters = Decimal(3)

fn meters(length_mm: Int) -> Text { "{Meters.units(length_mm).text().with_commas()} m" }

fn place(point: Point) -> Text {
  "{Degrees.units(point.latitude)}, {Degrees.units(point.longitude)}"
}

// Every leg keeps within this.
const no_limit = Limit { side: :north, latitude: 90 * globe.degree }

fn print_passage(from: Point, to: Point, limit: Limit = no_limit) {
  passage = earth.passage(from, to, limit)
  reach = earth.reach(from, to)
  Console.print("length         {meters(passage.length_mm)}")
  Console.print("start heading  {Degrees.units(passage.start_heading)}")
  Console.print("final heading  {Degrees.units(passage.final_heading)}")
  Console.print(
    "leg's reach    {Degrees.units(reach.southernmost)} to {Degrees.units(reach.northernmost)}"
  )

  if passage.stretches is some(stretches) {
    Console.print("joins limit    {place(stretches.joins)}")
    Console.print("leaves limit   {place(stretches.leaves)}")
    Console.print("first stretch  {meters(stretches.first_mm)}")
    Console.print("along limit    {meters(stretches.run_mm)}")
    Console.print("last stretch   {meters(stretches.last_mm)}")
  }

  for i, point in earth.passage_waypoints(from, to, limit, 4) {
    Console.print("waypoint {i}     {place(point)}")
  }
}

fn nanodegrees(word: Str) -> Int? { Degrees.read(word)?.units }

// Returns none unless the words are a side and a latitude, or there are none.
fn read_limit(words: [Text]) -> Limit? {
  if words.is_empty() { return no_limit }
  [side, latitude] = words else return none
  Limit(try Side.from_name(side), try nanodegrees(latitude))
}

fn main() -> u8 {
  args = Env.args().map(arg => arg.utf8_lossy())
  if args.is_empty() {
    print_passage(Point(49_873_000_000, -6_445_000_000), Point(40_450_000_000, -73_800_000_000))
    return 0
  }

  angles = args.first_items(4).map(arg => nanodegrees(arg))
  [some(from_latitude), some(from_longitude), some(to_latitude), some(to_longitude)] = angles else {
    Log.line("give a latitude and a longitude for each end, in degrees with up to 9 decimals")
    return 2
  }

  limit = read_limit(args[4..]) else {
    Log.line("after the four numbers, give nothing or a limit, such as north 50 or south -40")
    return 2
  }

  print_passage(Point(from_latitude, from_longitude), Point(to_latitude, to_longitude), limit)
  0
}
