// Runs a million hard legs through the built package, to show that every search settles and nothing
// panics. Then it cuts the longest leg into a million parts.
import globe { Point, degree, earth }
import random
import ../tests/voyages

fn main() -> u8 {
  var rng = random.new(1)
  for _ in 0..10_000 {
    radius_mm = globe.max_radius_mm >> rng.below(62)
    planet = voyages.draw_globe(edit rng, radius_mm)
    for _ in 0..100 {
      voyage = voyages.draw(edit rng, planet)
      _ = planet.leg(voyage.from, voyage.to)
      _ = planet.waypoints(voyage.from, voyage.to, 3)
    }
  }

  from = Point(-30 * degree, 0)
  to = Point(30 * degree, 179_900_000_000)
  parts = 1_000_000
  part_mm = earth.distance_mm(from, to) / parts
  points = earth.waypoints(from, to, parts)
  for i in 0..parts {
    if not (part_mm <= earth.distance_mm(points[i], points[i + 1]) <= part_mm + 1) {
      Log.line("part {i} isn't {part_mm} mm long")
      return 1
    }
  }

  0
}
