// Runs 100,000 hard legs through the built package, or as many as its argument says, to show that
// every search settles. Then it cuts a long leg into as many parts.
import globe { Point, degree, earth }
import random
import ../tests/voyages

fn main() -> u8 {
  count = Env.args().first()?.to_int() else 100_000
  var rng = random.new(1)
  for _ in 0..count / 100 {
    radius_mm = globe.max_radius_mm >> rng.below(62)
    planet = voyages.draw_globe(edit rng, radius_mm)
    for _ in 0..100 {
      voyage = voyages.draw(edit rng, planet)
      _ = planet.leg(voyage.from, voyage.to)
      _ = planet.waypoints(voyage.from, voyage.to, 3)
    }

    // Straight across a pole, it isn't proved that the way back has the opposite headings.
    from = voyages.draw_point(edit rng)
    to = Point { ..from, longitude: from.longitude + 180 * degree }
    turn = planet.leg(to, from).start_heading - planet.leg(from, to).final_heading
    if from.latitude.abs() != 90 * degree and turn.abs() != 180 * degree {
      Log.line("the way back across the pole to {from} doesn't have the opposite heading")
      return 1
    }
  }

  from = Point(-30 * degree, 0)
  to = Point(30 * degree, 179_900_000_000)
  part_mm = earth.distance_mm(from, to) / count
  points = earth.waypoints(from, to, count)
  for i in 0..count {
    if not (part_mm <= earth.distance_mm(points[i], points[i + 1]) <= part_mm + 1) {
      Log.line("part {i} isn't {part_mm} mm long")
      return 1
    }
  }

  0
}
