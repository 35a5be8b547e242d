// Times each kind of call on Earth.
import globe { Limit, Point, degree, earth }
import random
import extra/timing

// Returns legs whose ends are up to this far from the same place, or from opposite places.
fn legs(spread: Int, is_opposite: Bool = false) -> timing.Inputs<(Point, Point)> {
  var rng = random.new(1)
  timing.inputs(List.filled_by(1000, _ => {
    from = Point(rng.below(160 * degree) - 80 * degree, rng.below(360 * degree))
    latitude =
      (if is_opposite { -from.latitude } else { from.latitude }) + rng.below(spread) - spread / 2
    longitude = from.longitude + rng.below(spread) + if is_opposite { 180 * degree } else { 0 }
    (from, Point((latitude + 90 * degree).floor_mod(180 * degree) - 90 * degree, longitude))
  }))
}

// Returns legs across an ocean, which all go north of 50 degrees.
fn crossings() -> timing.Inputs<(Point, Point)> {
  var rng = random.new(1)
  timing.inputs(List.filled_by(1000, _ => {
    from = Point(40 * degree + rng.below(10 * degree), 0)
    (from, Point(40 * degree + rng.below(10 * degree), 100 * degree + rng.below(50 * degree)))
  }))
}

fn main() {
  anywhere = legs(360 * degree)
  coastal = legs(degree)
  opposite = legs(degree / 10, is_opposite: true)
  northern = crossings()
  limit = Limit(:north, 50 * degree)
  report = timing.run((edit bench) => {
    bench.time("distance", anywhere, ((from, to)) => earth.distance_mm(from, to))
    bench.time("leg", anywhere, ((from, to)) => earth.leg(from, to))
    bench.time("short leg", coastal, ((from, to)) => earth.leg(from, to))
    bench.time("nearly opposite leg", opposite, ((from, to)) => earth.leg(from, to))
    bench.time("100 waypoints", anywhere, ((from, to)) => earth.waypoints(from, to, 101))
    bench.time("reach", anywhere, ((from, to)) => earth.reach(from, to))
    bench.time("passage", northern, ((from, to)) => earth.passage(from, to, limit))
    bench.time("100 passage waypoints", northern, ((from, to)) => {
      earth.passage_waypoints(from, to, limit, 101)
    })

    bench.time("100 rounded waypoints", anywhere, ((from, to)) => {
      earth.rounded_waypoints(from, to, 101, 4)
    })

    bench.time("100 rounded passage waypoints", northern, ((from, to)) => {
      earth.rounded_passage_waypoints(from, to, limit, 101, 4)
    })
  })

  Console.print(report.text())
}
