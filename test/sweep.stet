// Runs 100,000 hard legs through the built package, or as many as its argument says, to show that
// every search settles, and that every passage passes its checks. Then it cuts a long leg and a
// long passage into as many parts.
//
// It's too large for an ordinary test, so it's a script, and `stet test --scripts` only looks for
// those in test/. The ordinary tests, with their helpers and references, are in tests/.
import globe { Limit, Point, degree, earth }
import random
import ../tests/voyages

fn main() -> u8 {
  count = Env.args().first()?.to_int() else 100_000
  var rng = random.new(1), limit_rng = random.new(2)
  for _ in 0..count / 100 {
    radius_mm = globe.max_radius_mm >> rng.below(62)
    planet = voyages.draw_globe(edit rng, radius_mm)
    for _ in 0..100 {
      voyage = voyages.draw_hard(edit rng, planet)
      _ = planet.leg(voyage.from, voyage.to)
      _ = planet.waypoints(voyage.from, voyage.to, 3)

      limit = voyages.draw_limit(edit limit_rng, voyage)
      _ = planet.passage(voyage.from, voyage.to, limit)
      _ = planet.passage_waypoints(voyage.from, voyage.to, limit, 6)
    }

    // Straight across a pole, it isn't proved that the way back has the opposite headings.
    from = voyages.draw_point(edit rng)
    to = Point { ..from, longitude: from.longitude + 180 * degree }
    turn = planet.leg(to, from).start_heading - planet.leg(from, to).final_heading
    if from.latitude.abs() != 90 * degree and turn.abs() != 180 * degree {
      Log.line("the way back across the pole to {from} doesn't have the opposite heading")
      return 1
    }
  }

  from = Point(-30 * degree, 0)
  to = Point(30 * degree, 179_900_000_000)
  limit = Limit(:north, 31 * degree)
  passage_mm = earth.passage(from, to, limit).length_mm
  if not is_even(earth.waypoints(from, to, count), earth.distance_mm(from, to)) { return 1 }
  if not is_even(earth.passage_waypoints(from, to, limit, count), passage_mm) { return 1 }
  0
}

// A part is so short that the run's curve adds next to nothing to it.
fn is_even(points: [Point], length_mm: Int) -> Bool {
  count = points.size - 1
  part_mm = length_mm / count
  for i in 0..count {
    if not (part_mm <= earth.distance_mm(points[i], points[i + 1]) <= part_mm + 1) {
      Log.line("part {i} isn't {part_mm} mm long")
      return false
    }
  }

  true
}
