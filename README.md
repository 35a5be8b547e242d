# globe
Distances, headings and waypoints on a slightly flattened globe. It works in 128-bit fixed point with its own trigonometry and no floats, so every machine gives the same millimeters.

Add it with `stet add PATH/TO/THIS/FOLDER nav/globe`, and then:

```stet
import nav/globe { Point, earth }

fn main() {
  // Angles are in nanodegrees. North and east are positive.
  bishop_rock = Point(49_873_000_000, -6_445_000_000)
  ambrose_light = Point(40_450_000_000, -73_800_000_000)

  leg = earth.leg(bishop_rock, ambrose_light)
  Console.print("{leg.length_mm} mm")  // 5214674901 mm
  Console.print("{leg.start_heading} to {leg.final_heading}")  // 285488246739 to 234747343163

  for point in earth.waypoints(bishop_rock, ambrose_light, 4) {
    Console.print("{point.latitude}, {point.longitude}")
  }
}
```

To keep clear of land, ice or weather, set a limiting latitude. The shortest path from Japan to the Strait of Juan de Fuca reaches 54° north, and this passage keeps to 50°:

```stet
import nav/globe { Limit, Point, degree, earth }

fn main() {
  japan = Point(34_900_000_000, 140_000_000_000)
  juan_de_fuca = Point(48_500_000_000, -124_800_000_000)
  Console.print("{earth.reach(japan, juan_de_fuca).northernmost}")  // 54235148785

  limit = Limit(:north, 50 * degree)
  passage = earth.passage(japan, juan_de_fuca, limit)
  Console.print("{passage.length_mm} mm")  // 7613314849 mm
  if passage.stretches is some(stretches) {
    // -165918757309 to -143254652542
    Console.print("{stretches.joins.longitude} to {stretches.leaves.longitude}")
    Console.print("{stretches.run_mm} mm along the limit")  // 1624920072 mm along the limit
  }

  for point in earth.passage_waypoints(japan, juan_de_fuca, limit, 4) {
    Console.print("{point.latitude}, {point.longitude}")
  }
}
```

If the leg's reach is within the limit, the passage is that leg, and has no stretches. Otherwise it has three. It takes the shortest path that joins the limit heading due east or west, runs along the limit, and leaves it in the same manner. **Between nearly opposite points, a way around the other pole may be shorter,** but a passage keeps to its three stretches all the same.

For a chart plotter or a written plan, ask for waypoints to fewer decimals of a degree, so that everyone rounds them alike. They're still in nanodegrees:

```stet
points = earth.rounded_waypoints(bishop_rock, ambrose_light, 4, decimals: 2)
Console.print("{points[1].latitude}, {points[1].longitude}")  // 51600000000, -24760000000
```

The ends stay as you gave them. The other points are rounded to the nearest value, and a tie goes north or east. So they lie on the path, evenly spaced, only as nearly as their decimals allow, and may be outside its reach. **A passage's waypoints still keep to its limit:** with a northern limit of 49.6° and no decimals, those on the run are at 49°, not 50°.

| Call | What it does | Time on Earth |
|-|-|-|
| `earth` | WGS 84, with its polar radius rounded to a whole millimeter. | |
| `Globe(equatorial_mm, polar_mm)` | Makes another globe. It fails unless the polar radius is 90% to 100% of the equatorial one, and both are from 1 to 2^61. | |
| `Point(latitude, longitude)` | Makes a point. It fails if the latitude is past a pole. Any Int is a longitude, and `degree` is 10^9. | |
| `earth.distance_mm(from, to)` | Returns the length of the shortest path. | 1.1 µs |
| `earth.leg(from, to)` | Returns that length, and the headings as you leave and as you arrive, clockwise from north. | 1.3 µs, or 3 µs between nearly opposite points |
| `earth.waypoints(from, to, parts)` | Cuts the path into equal parts, and returns `parts + 1` points, including both ends. `parts` is a `Parts`, which is 1 or more, so check a number from outside with `globe.Parts.of(n)`, or your own code will panic. | 0.7 µs a point |
| `earth.reach(from, to)` | Returns the path's southernmost and northernmost latitudes, counting its ends. | 1.4 µs |
| `Limit(side, latitude)` | Makes a limit, whose side is `:north` or `:south`. A passage may touch it. It fails if the latitude is past a pole. | |
| `earth.passage(from, to, limit)` | Returns the passage's length and headings. If it has stretches, they give the points where it `joins` and `leaves` the limit, and `first_mm`, `run_mm` and `last_mm`. If an end is beyond the limit, it fails with `BeyondLimit.start` or else `BeyondLimit.end`. | 5 µs with stretches |
| `earth.passage_waypoints(from, to, limit, parts)` | Cuts the passage into parts of equal length as sailed. It's otherwise like `waypoints`, and refuses the same ends as `passage`. | 0.5 µs a point |
| `earth.rounded_waypoints(from, to, parts, decimals)` | Returns `waypoints` to 0 to 9 decimals. It fails with `BadDecimals` for any other number. | as `waypoints` |
| `earth.rounded_passage_waypoints(from, to, limit, parts, decimals)` | Does the same for `passage_waypoints`. A latitude whose nearest value is beyond the limit is rounded the other way, even if the passage is its leg. | as `passage_waypoints` |

Answers are rounded to the nearest millimeter or nanodegree, apart from near ties and the longitude of a waypoint or a turning point right beside a pole. A passage's stretches are rounded so that they add up. The calls on `earth` fail with `Unsettled` if a search doesn't settle or a passage fails the checks below, though no input is known to cause that. NOTES.md says what happens at the poles, and when two paths are equally short.

demo/main.stet plans a passage between two points that you give in degrees, with a limit if you like. bench/main.stet measured the times above.

    stet build demo/main.stet -o tmp/passage
    tmp/passage -30 0 29.9 179.8
    tmp/passage 34.9 140 48.5 -124.8 north 50

## What's proved
These rules are about the answers that calls return. **No proof says that an answer is right,** or that a call won't fail with `Unsettled`. Both are only tested.

- **No call panics,** on any globe and between any points, unless memory runs out. So nothing overflows, and every latitude and heading that's returned is in range.
- `Globe`, `Point` and `Limit` accept just the numbers that the table above says.
- A leg has exactly the same length in both directions, and `leg` and `distance_mm` agree on it.
- The way back has the opposite headings. That leaves out identical points, and a leg straight across a pole, between equal latitudes that are 180° apart.
- The way back has the same waypoints, to the last digit. Only a longitude may differ, and only halfway along a leg straight across a pole, or on a leg from a pole to itself.
- Shifting both longitudes equally changes neither the length nor the headings, and shifts the waypoints by as much.
- Identical points are zero apart, and their headings are 0. That includes a pole with two longitudes, and longitudes that are whole turns apart.
- `waypoints` returns `parts + 1` points, from `from` to `to`. Those between the ends have longitudes from -180° up to, but not including, 180°.
- `distance_mm`, `leg` and `waypoints` always end, and only fail if one of their searches doesn't settle. The first two never allocate.

For a reach and a passage:
- A reach takes in both ends, and is the same in both directions and after a shift. That it takes in the path between the ends is only tested.
- `passage` and `passage_waypoints` refuse just the ends that are beyond the limit, and name the start if both are.
- If the reach is within the limit, the passage has the leg's length, headings and waypoints, and no stretches. Otherwise it has three, which add up to its length, and none is negative. Its turning points are on the limit.
- No passage is shorter than its leg. The code sees to that by taking the leg's length if its own would round lower.
- A passage has exactly the same length in both directions. If it has stretches, the way back has the opposite headings, and the same stretches, turning points and waypoints in reverse. That leaves out ends that have equal latitudes and are 180° apart.
- Shifting both longitudes equally shifts a passage's turning points and waypoints by as much, and changes nothing else.
- `passage_waypoints` returns `parts + 1` points, from `from` to `to`. Those on the run have exactly the limit's latitude. Turning points, and waypoints between the ends, have longitudes from -180° up to, but not including, 180°.
- `reach`, `passage` and `passage_waypoints` always end, and the first two never allocate.

What's said above of waypoints is about the full ones, with nine decimals. For `rounded_waypoints` and `rounded_passage_waypoints`:
- They refuse just the numbers of decimals that aren't from 0 to 9. Otherwise they succeed or fail as the full call does, and a passage refuses the same ends. They always end.
- They return `parts + 1` points, with the ends as they were given.
- Between the ends, each point is the full waypoint, rounded to the nearest value with that many decimals. A tie goes north or east, and a longitude of 180° is given as -180°. Nine decimals gives the full waypoints exactly.
- Rounding never takes a passage's waypoint beyond its limit. If the nearest latitude is beyond it, that one is rounded the other way, so it moves by less than one in the last decimal.

## What's checked on every call
An iteration that hasn't settled is never returned. There's a search for the path, and one more for each waypoint. Each works out how far its answer misses, and fails unless that's within 2^-51 radians, or 3 nanometers on Earth.

It's proved that no length or waypoint is returned without those checks, and that a waypoint's check measures the path to that very place, before rounding. That the path's search works out its miss correctly, and that the series measure lengths and longitudes correctly, is only tested.

A reach and a passage come from the same search for the path. A passage's stretches take no search, but it fails unless they fit between its ends. Its waypoints off the run are searched for and checked as a leg's are. **No waypoint is beyond the limit:** `passage_waypoints` checks them all, and fails if one is. That no input fails these checks is only tested.

That check covers just the waypoints. **The shortest path from one waypoint to the next may pass the limit,** since a passage curves along it. Between the waypoints of the example from Japan, it does so by 56 km.

## What's only tested
- **The answers are right.** The lengths, headings and waypoints of 500 legs, most of them hard, are the nearest whole numbers to a 320-bit reference's, apart from near ties and longitudes right beside a pole. A simulated ship that sails at the start heading passes each waypoint on time, and no random detour is shorter. Just past where the equator stops being the shortest path, headings match a closed formula.
- **Reaches and passages are right.** For 300 passages, most of them hard, the reach, lengths, headings, turning points and waypoints match a 320-bit reference in the same way. The simulated ship sails each stretch too. Which way a passage goes, how its stretches are rounded, and that an end on the limit has a stretch of zero, are only tested.
- **Every search settles, and every passage passes its checks,** on 100,000 hard legs and limits over globes of all sizes and shapes (test/sweep.stet).
- **Every machine gives the same digits.** tests/digits.tests pins those of 5,000 legs, cut into 1 to 1,001 parts, on ten globes from the smallest to the largest and from a sphere to the flattest. It also pins 1,500 reaches and passages on five of those globes. It has passed on x86-64, as JavaScript and as Wasm.
- **Rounded waypoints** are the same on the way back wherever the full ones are. A shift of both longitudes moves them by as much, if it has no more decimals than they do. That's tested on one crossing, with and without stretches, to each number of decimals.
- **Straight across a pole,** the way back has the opposite headings, and the halfway point is the pole.
