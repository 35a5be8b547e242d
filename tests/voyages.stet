// Draws legs for the tests, most of them from the places where geodesic code tends to go wrong.
import globe { Globe, Limit, Point, degree }
import random

pub data Voyage { planet: Globe, from: Point, to: Point }

const pole = 90 * degree

// Returns a globe of this radius, from a sphere to the flattest that's allowed.
pub fn draw_globe(edit rng: random.Rng, radius_mm: Int) -> Globe {
  most = radius_mm / 10
  flattening_mm = match rng.below(4) {
    0 => most
    1 => radius_mm / 298
    2 => rng.below(most + 1)
    else => most >> rng.below(62)
  }

  Globe(radius_mm, radius_mm - flattening_mm)
}

pub fn draw_point(edit rng: random.Rng) -> Point {
  latitude = match rng.below(5) {
    0 => draw_small(edit rng)
    1 => pole - draw_small(edit rng).abs()
    2 => draw_small(edit rng).abs() - pole
    else => rng.below(2 * pole + 1) - pole
  }

  Point(latitude, rng.below(360 * degree) - 180 * degree)
}

// Returns a leg whose ends are often close together, nearly level or nearly opposite, or about
// where one shortest path parts into two.
pub fn draw_hard(edit rng: random.Rng, planet: Globe) -> Voyage {
  from = draw_point(edit rng)
  opposite = draw_small(edit rng) - from.latitude
  cusp = cusp_gap(planet, from.latitude)
  (latitude, gap) = match rng.below(7) {
    0 => (from.latitude + draw_small(edit rng), draw_small(edit rng))
    1 => (from.latitude + draw_small(edit rng), rng.below(180 * degree))
    2 => (opposite, 180 * degree + draw_small(edit rng))
    3 => (opposite, cusp + draw_small(edit rng))
    4 => (rng.below(3) - 1 - from.latitude, cusp + rng.below(180 * degree - cusp + 1))
    else => (draw_point(edit rng).latitude, rng.below(180 * degree))
  }

  eastward = if rng.below(2) == 0 { gap } else { -gap }
  Voyage { planet, from, to: Point(latitude.clamp(-pole, pole), from.longitude + eastward) }
}

// Returns a leg between equal latitudes. Its path is symmetric, so an answer is often exactly
// halfway between two whole numbers.
pub fn draw_level(edit rng: random.Rng, planet: Globe) -> Voyage {
  from = draw_point(edit rng)
  eastward = match rng.below(4) {
    0 => draw_small(edit rng)
    1 => 180 * degree
    2 => 180 * degree + draw_small(edit rng)
    else => rng.below(360 * degree)
  }

  Voyage { planet, from, to: Point { ..from, longitude: from.longitude + eastward } }
}

// Returns a limit that the leg's ends are within. If the leg reaches further than its ends, it's
// usually beyond the limit, which is often right beside an end or the leg's reach.
pub fn draw_limit(edit rng: random.Rng, voyage: Voyage) -> Limit {
  Voyage { planet, from, to } = voyage
  reach = planet.reach(from, to)
  to_north = reach.northernmost - max(from.latitude, to.latitude)
  to_south = min(from.latitude, to.latitude) - reach.southernmost
  is_north = if to_north == to_south { rng.below(2) == 0 } else { to_north > to_south }

  room = max(to_north, to_south)
  inside = match rng.below(3) {
    0 => min(draw_small(edit rng).abs(), room)
    1 => room - min(draw_small(edit rng).abs(), room)
    else => rng.below(room + 1)
  }

  if is_north { return Limit(:north, reach.northernmost - inside) }
  Limit(:south, reach.southernmost + inside)
}

// Returns an angle of either sign, from 0 to about 8 degrees, that's as likely to have any number
// of bits as any other.
pub fn draw_small(edit rng: random.Rng) -> Int {
  size = rng.below(1 << 33) >> rng.below(37)
  if rng.below(2) == 0 { size } else { -size }
}

// Returns about the gap at which opposite latitudes start to have two shortest paths.
fn cusp_gap(planet: Globe, latitude: Int) -> Int {
  ratio = F64(planet.polar_radius_mm) / F64(planet.equatorial_radius_mm)
  cosine = (ratio * (F64(latitude) / 1e9).to_radians().tan()).atan().cos()
  180 * degree
    - Int(180e9 * (1.0 - ratio) * cosine / (1.0 + (1.0 - ratio) * (1.0 - cosine * cosine) / 4.0))
}
