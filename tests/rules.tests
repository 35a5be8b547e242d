// The rules in NOTES.md, tried on hard legs and on globes of every size and shape.
import globe { Leg, Point, degree }
import random
import ./voyages { Voyage }

fn draw(edit rng: random.Rng) -> Voyage {
  radius_mm = globe.max_radius_mm >> rng.below(62)
  planet = voyages.draw_globe(edit rng, radius_mm)
  if rng.below(4) == 0 { return voyages.draw_level(edit rng, planet) }
  voyages.draw(edit rng, planet)
}

fn about_turn(heading: Int) -> Int { (heading + 180 * degree) % (360 * degree) }

test "the way back has the same length, and the opposite headings" (seed: u64) {
  var rng = random.new(seed)
  Voyage { planet, from, to } = draw(edit rng)
  out = planet.leg(from, to)
  back = planet.leg(to, from)
  expect back.length_mm == out.length_mm == planet.distance_mm(to, from)

  if out != (Leg { length_mm: 0, start_heading: 0, final_heading: 0 }) {
    expect back.start_heading == about_turn(out.final_heading)
    expect back.final_heading == about_turn(out.start_heading)
  }
}

test "the way back has the same waypoints" (seed: u64) {
  var rng = random.new(seed)
  Voyage { planet, from, to } = draw(edit rng)
  parts = 1 + rng.below(8)
  back = planet.waypoints(to, from, parts).reversed()

  // On these two kinds of leg, each direction names a pole by its own meridian.
  is_across_pole = from.latitude == to.latitude
    and (to.longitude - from.longitude).floor_mod(360 * degree) == 180 * degree
  is_one_pole = from.latitude == to.latitude and from.latitude.abs() == 90 * degree
  for i, point in planet.waypoints(from, to, parts) {
    if is_one_pole or (is_across_pole and 2 * i == parts) {
      expect point.latitude == back[i].latitude and point.latitude.abs() == 90 * degree
    } else {
      expect point == back[i]
    }
  }
}

test "shifting both longitudes shifts the waypoints, and changes nothing else" (seed: u64) {
  var rng = random.new(seed)
  Voyage { planet, from, to } = draw(edit rng)
  shift = rng.below(1 << 62) - (1 << 61)
  shifted_from = Point { ..from, longitude: from.longitude + shift }
  shifted_to = Point { ..to, longitude: to.longitude + shift }
  expect planet.leg(shifted_from, shifted_to) == planet.leg(from, to)

  parts = 2 + rng.below(7)
  points = planet.waypoints(from, to, parts)
  for i, shifted in planet.waypoints(shifted_from, shifted_to, parts) {
    expect shifted.latitude == points[i].latitude
    expect (shifted.longitude - points[i].longitude - shift) % (360 * degree) == 0
  }
}

test "no detour is shorter, apart from rounding" (seed: u64) {
  var rng = random.new(seed)
  Voyage { planet, from, to } = draw(edit rng)
  direct = planet.distance_mm(from, to)
  for _ in 0..20 {
    stop = voyages.draw_point(edit rng)
    expect direct - planet.distance_mm(from, stop) <= planet.distance_mm(stop, to) + 1
  }
}
