# globe
This package gives voyage planners distances, headings and waypoints on Earth, or on any other slightly flattened globe. It works in 128-bit fixed point with its own trigonometry and no floats, so planners ashore and aboard get the same answer to the last digit.

Lengths are in millimeters, and angles are in nanodegrees, so the constant `degree` is 10^9. North and east are positive, and a heading is clockwise from north.

To use it, run `stet add PATH/TO/THIS/FOLDER nav/globe` in your project. Each example below is a whole program, which you can save as src/main.stet and run with `stet run src/main.stet`.

## Planning a leg
A *leg* is the shortest path from one point to another. Its *waypoints* cut it into parts of equal length, and include both ends.

```stet
import nav/globe { Point, earth }

fn main() {
  bishop_rock = Point(49_873_000_000, -6_445_000_000)
  ambrose_light = Point(40_450_000_000, -73_800_000_000)

  leg = earth.leg(bishop_rock, ambrose_light)
  Console.print("{leg.length_mm} mm")
  Console.print("leaves at {leg.start_heading}, and arrives at {leg.final_heading}")

  for point in earth.waypoints(bishop_rock, ambrose_light, 2) {
    Console.print("{point.latitude}, {point.longitude}")
  }
}
```
It prints:
```text
5214674901 mm
leaves at 285488246739, and arrives at 234747343163
49873000000, -6445000000
50367792161, -43273912677
40450000000, -73800000000
```

## Planning a passage
A leg's *reach* is how far south and north it goes. To keep clear of land, ice or weather, you can set a limiting latitude, and ask for a *passage* that keeps within it. If the reach is within the limit, the passage is that leg, and has no stretches. Otherwise it has three *stretches*. It takes the shortest path that joins the limit heading due east or west, runs along the limit, and leaves it in the same manner. The places where it joins and leaves are its *turning points*.

The leg from Japan to the Strait of Juan de Fuca reaches 54° north, and this passage keeps to 50°. Its waypoints are rounded to two decimals of a degree, as a chart plotter or a written plan might need.

```stet
import nav/globe { Limit, Point, degree, earth }

fn main() {
  japan = Point(34_900_000_000, 140_000_000_000)
  juan_de_fuca = Point(48_500_000_000, -124_800_000_000)
  Console.print("the leg reaches {earth.reach(japan, juan_de_fuca).northernmost}")

  limit = Limit(:north, 50 * degree)
  passage = earth.passage(japan, juan_de_fuca, limit)
  Console.print("{passage.length_mm} mm")
  if passage.stretches is some(stretches) {
    Console.print("{stretches.run_mm} mm along the limit")
    Console.print("from {stretches.joins.longitude} to {stretches.leaves.longitude}")
  }

  for point in earth.rounded_passage_waypoints(japan, juan_de_fuca, limit, 4, decimals: 2) {
    Console.print("{point.latitude}, {point.longitude}")
  }
}
```
It prints:
```text
the leg reaches 54235148785
7613314849 mm
1624920072 mm along the limit
from -165918757309 to -143254652542
34900000000, 140000000000
44170000000, 158720000000
49420000000, -177420000000
50000000000, -150970000000
48500000000, -124800000000
```

To try other points without writing a program, build the demo in this folder. It takes two points in degrees, and a limit if you like.

    stet build demo/main.stet -o tmp/passage
    tmp/passage -30 0 29.9 179.8
    tmp/passage 34.9 140 48.5 -124.8 north 50

## Cautions for a planner
- **A shortest path between a passage's waypoints may pass the limit,** since a passage curves along it. Between the full waypoints of the passage above, it does so by 56 km, and more parts lessen that. Holding one heading from each waypoint to the next keeps within the limit.
- **If you have a limit, round with `rounded_passage_waypoints`, even if the reach is within it.** A reach is the path's, and a rounded waypoint may be outside it. The leg from Bishop Rock keeps south of 51.7°, but in four parts with no decimals, `rounded_waypoints` puts a point at 52°.
- **Choose decimals that suit the length of a part.** On Earth, with none, a waypoint may move about 56 km north or south, or 111 km to keep a limit. Neighbors may coincide, and are all kept. No call warns you of that.
- **A length on `earth` may differ from exact WGS 84's by a millimeter,** because its polar radius is rounded to a whole one.
- **Between nearly opposite points, a way around the other pole may be shorter than the passage,** and still keep the limit. A passage keeps to its three stretches all the same.
- **The way back may be on the other side of the pole.** That happens to a passage with stretches whose ends have equal latitudes and are exactly 180° apart, so check each direction for land.

NOTES.md says what happens at the poles, and when two paths are equally short.

## The calls
| Call | What it does | Time on Earth |
|-|-|-|
| `earth` | This is WGS 84, with its polar radius rounded to a whole millimeter. | |
| `Globe(equatorial_mm, polar_mm)` | It makes another globe, and fails unless the polar radius is 90% to 100% of the equatorial one, and both are from 1 to 2^61. | |
| `Point(latitude, longitude)` | It makes a point, and fails if the latitude is past a pole. Any Int is a longitude. | |
| `Limit(side, latitude)` | It makes a limit, and fails if the latitude is past a pole. The side is `:north` or `:south`. A passage may touch its limit. | |
| `earth.distance_mm(from, to)` | It returns the length of the leg. | 1.1 µs |
| `earth.leg(from, to)` | It returns that length, and the headings as you leave and as you arrive. | 1.3 µs, or 3 µs between nearly opposite points |
| `earth.waypoints(from, to, parts)` | It cuts the leg into equal parts, and returns `parts + 1` points. `parts` is a `Parts`, which is 1 or more, so check a number from outside with `globe.Parts.of(n)`, or your own code will panic. | 0.7 µs a point |
| `earth.reach(from, to)` | It returns the leg's southernmost and northernmost latitudes, counting its ends. | 1.1 µs |
| `earth.passage(from, to, limit)` | It returns the passage's length and headings. Any stretches give the points where it `joins` and `leaves` the limit, and `first_mm`, `run_mm` and `last_mm`. If an end is beyond the limit, it fails with `BeyondLimit.start` or else `BeyondLimit.end`. | 2.8 µs with stretches |
| `earth.passage_waypoints(from, to, limit, parts)` | It cuts the passage into parts of equal length as sailed. It's otherwise like `waypoints`, and refuses the same ends as `passage`. | 0.4 µs a point with stretches |
| `earth.rounded_waypoints(from, to, parts, decimals)` | It returns `waypoints` to 0 to 9 decimals of a degree, still in nanodegrees, so that everyone rounds them alike. It fails with `BadDecimals` for any other number. | as `waypoints` |
| `earth.rounded_passage_waypoints(from, to, limit, parts, decimals)` | It does the same for `passage_waypoints`, but keeps the limit. With a northern limit of 49.6° and no decimals, the points on the run are at 49°, not 50°. | as `passage_waypoints` |

Answers are rounded to the nearest millimeter or nanodegree, apart from near ties and the longitude of a waypoint or a turning point right beside a pole. A passage's stretches are rounded so that they add up. The calls on a globe fail with `Unsettled` if one of the checks below fails, though no input is known to cause that. bench/main.stet measured the times.

## What's proved
These rules are about the answers that calls return. **No proof says that an answer is right,** or that a call won't fail with `Unsettled`. Both are only tested. A *full* waypoint is one that hasn't been rounded to fewer decimals.

- **No call panics,** on any globe and between any points, unless memory runs out. So nothing overflows, and every latitude and heading that's returned is in range. Every call on a globe ends, and only those that return waypoints allocate.
- **Just the bad arguments are refused.** Those are the radii, latitudes and decimals that the table rules out, and the ends that are beyond a limit. If both ends are beyond it, the start is named. `distance_mm`, `leg`, `reach` and `waypoints` only fail if one of their searches doesn't settle. With 0 to 9 decimals, a rounded call succeeds if its full call does, and fails if that fails.
- **Identical points are zero apart,** and their headings are 0. That includes a pole with two longitudes, and longitudes that are whole turns apart.
- **The way back has exactly the same length and reach,** for a leg or a passage. `leg` and `distance_mm` agree on a leg's length.
- **The way back has the opposite headings, and the same stretches, turning points and full waypoints in reverse,** to the last digit. That leaves out the headings between identical points, and two kinds of ends: equal latitudes that are 180° apart, and a pole and itself. Even there, a leg's full waypoints may only differ in a longitude, and for the first kind only in the halfway point's.
- **Shifting both longitudes equally** shifts the turning points and full waypoints by as much, and changes no length, heading or reach.
- **A reach takes in both ends.**
- **A passage is its leg if the reach is within the limit.** It then has the leg's length, headings and full waypoints, and no stretches. Otherwise it has three, which add up to its length, and none is negative. Its turning points, and its full waypoints on the run, have exactly the limit's latitude.
- **No passage is shorter than its leg.** The code sees to that by taking the leg's length if its own would round lower.
- **There are `parts + 1` waypoints,** and the first and last are the ends as they were given, whatever the decimals. The others, and the turning points, have longitudes from -180° up to, but not including, 180°.
- **A rounded waypoint is the nearest to the full one** that has that many decimals. A tie goes north or east, and a longitude of 180° is given as -180°. Nine decimals gives the full waypoints exactly.
- **Rounding never takes a passage's waypoint beyond its limit.** If the nearest latitude is beyond it, that one is rounded the other way instead, even if the passage is its leg. It still moves by less than one in the last decimal.

## What's checked on every call
**An iteration that hasn't settled is never returned.** There's a search for the leg's path, which a reach and a passage come from too, and one more for each waypoint that isn't on a run. Each works out how far its answer misses, and fails unless that's within 2^-51 radians, or 3 nanometers on Earth. It's proved that no length or waypoint is returned without those checks, and that a waypoint's check measures the path to that very place, before rounding.

**No waypoint of a passage is beyond its limit,** because `passage_waypoints` checks them all, and fails if one is. A passage's stretches take no search, but it fails unless they fit between its ends.

## What's only tested
- **Legs are right.** The lengths, headings and waypoints of 500 legs, most of them hard, are the nearest whole numbers to a 320-bit reference's, apart from near ties and longitudes right beside a pole. A simulated ship that sails at the start heading passes each waypoint on time, and no random detour is shorter. Just past where the equator stops being the shortest path, headings match a closed formula. Only tests show that the path's search works out its miss correctly, and that the series measure lengths and longitudes correctly.
- **Reaches and passages are right.** For 300 passages, most of them hard, the reach, lengths, headings, turning points and waypoints match a 320-bit reference in the same way. The simulated ship sails each stretch too. Only tests show that a reach takes in the path between its ends, which way a passage goes, how its stretches are rounded, and that an end on the limit has a stretch of zero.
- **Every search settles, and every passage passes its checks,** on 100,000 hard legs and limits over globes of all sizes and shapes (test/sweep.stet).
- **Every machine gives the same digits.** tests/digits.tests pins those of 5,000 legs, cut into 1 to 1,001 parts, on ten globes from the smallest to the largest and from a sphere to the flattest. It also pins 1,500 reaches and passages on five of those globes. Those digits have been matched on x86-64, as JavaScript and as Wasm.
- **Rounded waypoints are the same on the way back** wherever the full ones are. A shift of both longitudes moves them by exactly as much, but only if it has no more decimals than they do. That's tested on one crossing, with and without stretches, to each number of decimals.
- **Straight across a pole,** the way back has the opposite headings, and the halfway point is the pole.
