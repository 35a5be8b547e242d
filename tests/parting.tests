// Past a certain gap, the shortest path between opposite latitudes parts into two. Just past it,
// the heading grows as the square root of the excess, so it shows the smallest error in a
// longitude. On the equator, that gap is exactly b/a of a half turn, so the excess can be had in
// integers.
import globe { Globe, Point, degree }
import random

const half_turn = 180 * degree

// Returns a number from 1 up to a limit, that's about as likely to have any number of bits.
fn draw_size(edit rng: random.Rng, limit: Int) -> Int {
  1 + (rng.below(limit) >> rng.below(u64(limit).bit_width()))
}

test "just past where the equator stops being shortest, the path leaves it by the right angle" (
  seed: u64,
) {
  var rng = random.new(seed)

  // The gap is this far short of a half turn. The radius is the largest that puts it past the
  // parting, and is about 2^40 mm or more so that it's only just past.
  shortfall = draw_size(edit rng, half_turn / 11)
  about_radius = (1 << 40) + draw_size(edit rng, 1 << 60)
  flattening_mm = Int(i128(about_radius) * shortfall / half_turn)
  parting = i128(flattening_mm) * half_turn
  radius_mm = Int((parting - 1) / shortfall)
  planet = Globe(radius_mm, radius_mm - flattening_mm)

  // A path that leaves at a small angle to the equator meets it again after a gap that's short of a
  // half turn by (1 - b/a) * (1 - angle^2 * (1/2 + (a - b) / 4b)) half turns.
  excess = F64(Int(parting - i128(radius_mm) * shortfall)) / (F64(flattening_mm) * F64(half_turn))
  ratio = F64(planet.polar_radius_mm) / F64(radius_mm)
  angle = (excess / (0.5 + (1.0 - ratio) / (4.0 * ratio))).sqrt().to_degrees() * 1e9

  from = Point(0, 0)
  to = Point(0, half_turn - shortfall)
  expect (F64(90 * degree - planet.leg(from, to).start_heading) - angle).abs() < 0.501
  expect (F64(planet.waypoints(from, to, 2)[1].latitude) - angle / ratio).abs() < 0.501
}
